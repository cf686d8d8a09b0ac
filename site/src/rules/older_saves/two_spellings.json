{"pieces":[{"id":30,"name":"Mug","owner":"Ann Lee","form":"mug","width":80,"depth":80,"height":80,"cone":"cone_6","arrived":"2027-02-01","stage":"glazed"},{"id":31,"name":"Mug","owner":"Ann Lee","form":"mug","width":80,"depth":80,"height":80,"cone":"cone_6","arrived":"2027-02-01","stage":"glazed"},{"id":32,"name":"Jar","owner":"Bo","form":"jar","width":300,"depth":300,"height":300,"cone":"cone_6","arrived":"2027-02-01","stage":"glazed"}],"load":{"kiln":{"height":700,"shelf_diameter":540,"shelf_thickness":16,"round_shelves":4,"half_shelves":4,"posts":[{"height":25,"count":4},{"height":50,"count":8},{"height":75,"count":4},{"height":100,"count":8},{"height":125,"count":4},{"height":150,"count":6},{"height":200,"count":4}],"gap":10,"headroom":10},"kind":"glaze","cone":"cone_6","shelves":[{"id":1,"shape":"round","leg":[25]}],"pots":[{"piece":{"id":32,"name":"Jar","owner":"Bo","form":"jar","width":300,"depth":300,"height":300,"cone":"cone_6","arrived":"2027-02-01","stage":"glazed"},"level":0,"at":{"x":-85,"y":-84},"is_turned":false},{"piece":{"id":30,"name":"Mug","owner":"Ann Lee","form":"mug","width":80,"depth":80,"height":80,"cone":"cone_6","arrived":"2027-02-01","stage":"glazed"},"level":0,"at":{"x":60,"y":-222},"is_turned":false},{"piece":{"id":31,"name":"Mug","owner":"Ann Lee","form":"mug","width":80,"depth":80,"height":80,"cone":"cone_6","arrived":"2027-02-01","stage":"glazed"},"level":0,"at":{"x":-220,"y":64},"is_turned":false}]},"cost":4850,"other_cone":"cone_04","minimum":300,"next_id":33,"firings":[{"day":"2027-02-09","kind":"glaze","cone":"cone_6","cost":4850,"currency":"usd","shares":[{"owner":"Ann Lee","pieces":1,"space":512000,"cents":300,"names":["Mug"]},{"owner":"Ann Lee","pieces":1,"space":512000,"cents":300,"names":["Mug"]},{"owner":"Bo","pieces":1,"space":27000000,"cents":4250,"names":["Jar"]}]}],"units":"centimeters","currency":"usd","is_example":false}
