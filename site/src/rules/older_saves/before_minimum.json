{"pieces":[{"id":2,"name":"Piece 2","owner":"Ann","form":"jar","width":100,"depth":100,"height":90,"cone":"cone_6","arrived":"2027-02-01","stage":"glazed"},{"id":3,"name":"Jug","owner":"Ann","form":"jar","width":100,"depth":100,"height":90,"cone":"cone_04","arrived":"2027-02-01","stage":{"raw":"cone_6"}},{"id":4,"name":"Thimble","owner":"Bo","form":"jar","width":20,"depth":20,"height":20,"cone":"cone_04","arrived":"2027-02-01","stage":{"raw":null}}],"load":{"kiln":{"height":600,"shelf_diameter":500,"shelf_thickness":20,"round_shelves":3,"half_shelves":3,"posts":[{"height":25,"count":4},{"height":50,"count":8},{"height":100,"count":8},{"height":150,"count":4}],"gap":10,"headroom":10},"kind":"bisque","cone":"cone_04","shelves":[{"id":1,"shape":"left","leg":[25]}],"pots":[{"piece":{"id":3,"name":"Jug","owner":"Ann","form":"jar","width":100,"depth":100,"height":90,"cone":"cone_04","arrived":"2027-02-01","stage":{"raw":"cone_6"}},"level":0,"at":{"x":-140,"y":-142},"is_turned":false},{"piece":{"id":4,"name":"Thimble","owner":"Bo","form":"jar","width":20,"depth":20,"height":20,"cone":"cone_04","arrived":"2027-02-01","stage":{"raw":null}},"level":0,"at":{"x":-207,"y":-120},"is_turned":false}]},"cost":3000,"other_cone":"cone_6","other_cost":4000,"next_id":5,"firings":[{"day":"2027-02-09","kind":"glaze","cone":"cone_6","cost":4000,"currency":"usd","shares":[{"owner":"Ann","pieces":1,"space":900000,"cents":4000,"names":["Piece 1"]}]}],"units":"centimeters","currency":"usd","is_example":false}
