{"title":"The Crucible","source":"REV. PARRIS: Out of my sight!\nREV. HALE: Pray you, sir.","script":{"lines":[{"speaker":"Rev","words":[{"text":"PARRIS:","moves":{}},{"text":"Out","moves":{}},{"text":"of","moves":{}},{"text":"my","moves":{}},{"text":"sight!","moves":{"Rev":{"to":{"x":200,"y":100},"gait":"walk","posture":"stand","note":"","on_word":"set_off"}}}],"pace":"natural","pause":0,"is_cut":false},{"speaker":"Rev","words":[{"text":"HALE:","moves":{}},{"text":"Pray","moves":{}},{"text":"you,","moves":{}},{"text":"sir.","moves":{}}],"pace":"natural","pause":0,"is_cut":false}]},"cast":[{"name":"Rev","height":172,"opening":{"at":{"x":0,"y":0},"posture":"stand"}}],"furniture":[],"house":{"layout":"end_on","rows":1,"seats":[{"row":0,"number":1,"at":{"x":-390,"y":360}},{"row":0,"number":2,"at":{"x":-330,"y":360}},{"row":0,"number":3,"at":{"x":-270,"y":360}},{"row":0,"number":4,"at":{"x":-210,"y":360}},{"row":0,"number":5,"at":{"x":-150,"y":360}},{"row":0,"number":6,"at":{"x":-90,"y":360}},{"row":0,"number":7,"at":{"x":-30,"y":360}},{"row":0,"number":8,"at":{"x":30,"y":360}},{"row":0,"number":9,"at":{"x":90,"y":360}},{"row":0,"number":10,"at":{"x":150,"y":360}},{"row":0,"number":11,"at":{"x":210,"y":360}},{"row":0,"number":12,"at":{"x":270,"y":360}},{"row":0,"number":13,"at":{"x":330,"y":360}},{"row":0,"number":14,"at":{"x":390,"y":360}}],"rake":15,"stage_height":0,"stage":{"width":800,"depth":500},"seats_across":14}}