{"pieces":[{"id":2,"name":"Cup","owner":"Ann","form":"jar","width":100,"depth":100,"height":90,"cone":"cone_04","arrived":"2027-02-01"},{"id":3,"name":"Bowl","owner":"Bo","form":"bowl","width":200,"depth":200,"height":60,"cone":"cone_04","arrived":"2027-02-01"},{"id":4,"name":"Jar","owner":"Ann","form":"jar","width":100,"depth":100,"height":90,"cone":"cone_6","arrived":"2027-02-01"}],"load":{"kiln":{"height":600,"shelf_diameter":500,"shelf_thickness":20,"round_shelves":3,"half_shelves":3,"posts":[{"height":25,"count":4},{"height":50,"count":8},{"height":100,"count":8},{"height":150,"count":4}],"gap":10,"headroom":10},"cone":"cone_04","shelves":[{"id":1,"shape":"left","leg":[25]}],"pots":[{"piece":{"id":2,"name":"Cup","owner":"Ann","form":"jar","width":100,"depth":100,"height":90,"cone":"cone_04","arrived":"2027-02-01"},"level":0,"at":{"x":-140,"y":-142},"is_turned":false},{"piece":{"id":3,"name":"Bowl","owner":"Bo","form":"bowl","width":200,"depth":200,"height":60,"cone":"cone_04","arrived":"2027-02-01"},"level":0,"at":{"x":-148,"y":18},"is_turned":false}]},"cost":4000,"next_id":5,"firings":[{"day":"2027-02-09","cone":"cone_04","cost":4000,"currency":"usd","shares":[{"owner":"Ann","pieces":1,"space":900000,"cents":4000}]}],"units":"centimeters","currency":"usd","is_example":false}
