{"pieces":[{"id":2,"name":"Piece 2","owner":"Ann","form":"jar","width":100,"depth":100,"height":90,"cone":"cone_6","arrived":"2027-02-01"},{"id":3,"name":"Piece 0","owner":"Ann","form":"jar","width":80,"depth":80,"height":60,"cone":"cone_6","arrived":"2027-02-01"}],"load":{"kiln":{"height":600,"shelf_diameter":500,"shelf_thickness":20,"round_shelves":3,"half_shelves":3,"posts":[{"height":25,"count":4},{"height":50,"count":8},{"height":100,"count":8},{"height":150,"count":4}],"gap":10,"headroom":10},"cone":"cone_6","shelves":[{"id":1,"shape":"round","leg":[25]},{"id":2,"shape":"round","leg":[50]},{"id":3,"shape":"left","leg":[50]},{"id":4,"shape":"left","leg":[100]}],"pots":[{"piece":{"id":2,"name":"Piece 2","owner":"Ann","form":"jar","width":100,"depth":100,"height":90,"cone":"cone_6","arrived":"2027-02-01"},"level":3,"at":{"x":-100,"y":0},"is_turned":false}]},"cost":4000,"next_id":4,"firings":[{"day":"2027-02-09","cone":"cone_6","cost":4000,"shares":[{"owner":"Ann","pieces":1,"space":900000,"cents":4000}]}],"units":"centimeters","currency":"usd","is_example":false}
