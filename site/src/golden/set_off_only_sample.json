{"title":"Twelfth Night, Act 2, Scene 5","source":"SIR TOBY: Here comes the little villain. How now, my metal of India!\nMARIA: Get ye all three into the box-tree. Malvolio’s coming down this walk. Lie thou there, for here comes the trout that must be caught with tickling.\n[Exit Maria. Enter Malvolio, practicing his bow.]\nMALVOLIO: ’Tis but fortune; all is fortune. Maria once told me she did affect me. What should I think on’t?\nSIR TOBY: Here’s an overweening rogue!\nFABIAN: O, peace! Contemplation makes a rare turkey-cock of him. How he jets under his advanced plumes!\nSIR ANDREW: ’Slight, I could so beat the rogue!\nSIR TOBY: Peace, I say.\nMALVOLIO: To be Count Malvolio! Having been three months married to her, sitting in my state—\nSIR TOBY: O, for a stone-bow, to hit him in the eye!\nMALVOLIO: What employment have we here?\nFABIAN: Now is the woodcock near the gin.\nMALVOLIO: By my life, this is my lady’s hand!","script":{"lines":[{"speaker":"Sir Toby","words":[{"text":"Here","moves":{}},{"text":"comes","moves":{"Maria":{"to":{"x":130,"y":90},"gait":"hurry","posture":"stand","note":"With the letter"}}},{"text":"the","moves":{}},{"text":"little","moves":{}},{"text":"villain.","moves":{}},{"text":"How","moves":{}},{"text":"now,","moves":{}},{"text":"my","moves":{}},{"text":"metal","moves":{}},{"text":"of","moves":{}},{"text":"India!","moves":{}}],"pace":"natural","pause":0,"is_cut":false},{"speaker":"Maria","words":[{"text":"Get","moves":{}},{"text":"ye","moves":{}},{"text":"all","moves":{}},{"text":"three","moves":{}},{"text":"into","moves":{}},{"text":"the","moves":{}},{"text":"box-tree.","moves":{"Fabian":{"to":{"x":-250,"y":-165},"gait":"hurry","posture":"stand","note":""}}},{"text":"Malvolio’s","moves":{}},{"text":"coming","moves":{"Sir Toby":{"to":{"x":-90,"y":-105},"gait":"walk","posture":"stand","note":""}}},{"text":"down","moves":{}},{"text":"this","moves":{}},{"text":"walk.","moves":{"Sir Andrew":{"to":{"x":-320,"y":20},"gait":"hurry","posture":"crouch","note":""}}},{"text":"Lie","moves":{"Maria":{"to":{"x":20,"y":170},"gait":"walk","posture":"stand","note":"Drop the letter"}}},{"text":"thou","moves":{}},{"text":"there,","moves":{}},{"text":"for","moves":{}},{"text":"here","moves":{}},{"text":"comes","moves":{}},{"text":"the","moves":{}},{"text":"trout","moves":{}},{"text":"that","moves":{}},{"text":"must","moves":{}},{"text":"be","moves":{}},{"text":"caught","moves":{}},{"text":"with","moves":{}},{"text":"tickling.","moves":{"Maria":{"to":{"x":-435,"y":190},"gait":"hurry","posture":"stand","note":""}}}],"pace":"natural","pause":0,"is_cut":false},{"words":[{"text":"[Exit","moves":{}},{"text":"Maria.","moves":{}},{"text":"Enter","moves":{"Malvolio":{"to":{"x":140,"y":-70},"gait":"walk","posture":"stand","note":""}}},{"text":"Malvolio,","moves":{}},{"text":"practicing","moves":{}},{"text":"his","moves":{}},{"text":"bow.]","moves":{}}],"pace":"natural","pause":0,"is_cut":false},{"speaker":"Malvolio","words":[{"text":"’Tis","moves":{}},{"text":"but","moves":{}},{"text":"fortune;","moves":{}},{"text":"all","moves":{}},{"text":"is","moves":{}},{"text":"fortune.","moves":{}},{"text":"Maria","moves":{"Malvolio":{"to":{"x":-50,"y":15},"gait":"walk","posture":"stand","note":"Admire your shadow"}}},{"text":"once","moves":{}},{"text":"told","moves":{}},{"text":"me","moves":{}},{"text":"she","moves":{}},{"text":"did","moves":{}},{"text":"affect","moves":{}},{"text":"me.","moves":{}},{"text":"What","moves":{}},{"text":"should","moves":{}},{"text":"I","moves":{}},{"text":"think","moves":{}},{"text":"on’t?","moves":{}}],"pace":"natural","pause":0,"is_cut":false},{"speaker":"Sir Toby","words":[{"text":"Here’s","moves":{}},{"text":"an","moves":{}},{"text":"overweening","moves":{}},{"text":"rogue!","moves":{}}],"pace":"natural","pause":0,"is_cut":false},{"speaker":"Fabian","words":[{"text":"O,","moves":{}},{"text":"peace!","moves":{}},{"text":"Contemplation","moves":{}},{"text":"makes","moves":{}},{"text":"a","moves":{}},{"text":"rare","moves":{}},{"text":"turkey-cock","moves":{}},{"text":"of","moves":{}},{"text":"him.","moves":{}},{"text":"How","moves":{}},{"text":"he","moves":{}},{"text":"jets","moves":{}},{"text":"under","moves":{}},{"text":"his","moves":{}},{"text":"advanced","moves":{}},{"text":"plumes!","moves":{}}],"pace":"natural","pause":0,"is_cut":false},{"speaker":"Sir Andrew","words":[{"text":"’Slight,","moves":{"Sir Andrew":{"to":{"x":-170,"y":70},"gait":"hurry","posture":"stand","note":"Fists up"}}},{"text":"I","moves":{}},{"text":"could","moves":{}},{"text":"so","moves":{}},{"text":"beat","moves":{}},{"text":"the","moves":{}},{"text":"rogue!","moves":{}}],"pace":"natural","pause":0,"is_cut":false},{"speaker":"Sir Toby","words":[{"text":"Peace,","moves":{"Sir Andrew":{"to":{"x":-320,"y":20},"gait":"creep","posture":"crouch","note":""}}},{"text":"I","moves":{}},{"text":"say.","moves":{}}],"pace":"natural","pause":0,"is_cut":false},{"speaker":"Malvolio","words":[{"text":"To","moves":{}},{"text":"be","moves":{}},{"text":"Count","moves":{}},{"text":"Malvolio!","moves":{}},{"text":"Having","moves":{"Malvolio":{"to":{"x":245,"y":40},"gait":"walk","posture":"sit","note":""}}},{"text":"been","moves":{}},{"text":"three","moves":{}},{"text":"months","moves":{}},{"text":"married","moves":{}},{"text":"to","moves":{}},{"text":"her,","moves":{}},{"text":"sitting","moves":{}},{"text":"in","moves":{}},{"text":"my","moves":{}},{"text":"state—","moves":{}}],"pace":"natural","pause":0,"is_cut":false},{"speaker":"Sir Toby","words":[{"text":"O,","moves":{}},{"text":"for","moves":{}},{"text":"a","moves":{}},{"text":"stone-bow,","moves":{}},{"text":"to","moves":{}},{"text":"hit","moves":{}},{"text":"him","moves":{}},{"text":"in","moves":{}},{"text":"the","moves":{}},{"text":"eye!","moves":{}}],"pace":"natural","pause":0,"is_cut":false},{"speaker":"Malvolio","words":[{"text":"What","moves":{}},{"text":"employment","moves":{"Malvolio":{"to":{"x":55,"y":165},"gait":"walk","posture":"crouch","note":"Pick up the letter"}}},{"text":"have","moves":{}},{"text":"we","moves":{}},{"text":"here?","moves":{"Fabian":{"to":{"x":-340,"y":-100},"gait":"creep","posture":"stand","note":""}}}],"pace":"natural","pause":0,"is_cut":false},{"speaker":"Fabian","words":[{"text":"Now","moves":{}},{"text":"is","moves":{}},{"text":"the","moves":{}},{"text":"woodcock","moves":{}},{"text":"near","moves":{}},{"text":"the","moves":{}},{"text":"gin.","moves":{}}],"pace":"natural","pause":0,"is_cut":false},{"speaker":"Malvolio","words":[{"text":"By","moves":{}},{"text":"my","moves":{}},{"text":"life,","moves":{"Malvolio":{"to":{"x":0,"y":205},"gait":"walk","posture":"stand","note":""}}},{"text":"this","moves":{}},{"text":"is","moves":{}},{"text":"my","moves":{}},{"text":"lady’s","moves":{}},{"text":"hand!","moves":{}}],"pace":"natural","pause":0,"is_cut":false}]},"cast":[{"name":"Sir Toby","height":182,"opening":{"at":{"x":-60,"y":60},"posture":"stand"}},{"name":"Maria","height":160,"opening":{"at":{"x":435,"y":130},"posture":"stand"}},{"name":"Malvolio","height":188,"opening":{"at":{"x":435,"y":-110},"posture":"stand"}},{"name":"Fabian","height":170,"opening":{"at":{"x":-270,"y":130},"posture":"stand"}},{"name":"Sir Andrew","height":190,"opening":{"at":{"x":50,"y":170},"posture":"stand"}}],"furniture":[{"kind":"tree","name":"Box-tree","at":{"x":-190,"y":-70},"width":110,"depth":110,"height":230,"turn":0},{"kind":"bench","name":"Bench","at":{"x":255,"y":40},"width":150,"depth":45,"height":45,"turn":2},{"kind":"plinth","name":"Sundial","at":{"x":70,"y":-150},"width":50,"depth":50,"height":100,"turn":0},{"kind":"screen","name":"Trellis","at":{"x":280,"y":-205},"width":180,"depth":10,"height":190,"turn":0}],"house":{"layout":"end_on","rows":4,"seats":[{"row":0,"number":1,"at":{"x":-390,"y":360}},{"row":0,"number":2,"at":{"x":-330,"y":360}},{"row":0,"number":3,"at":{"x":-270,"y":360}},{"row":0,"number":4,"at":{"x":-210,"y":360}},{"row":0,"number":5,"at":{"x":-150,"y":360}},{"row":0,"number":6,"at":{"x":-90,"y":360}},{"row":0,"number":7,"at":{"x":-30,"y":360}},{"row":0,"number":8,"at":{"x":30,"y":360}},{"row":0,"number":9,"at":{"x":90,"y":360}},{"row":0,"number":10,"at":{"x":150,"y":360}},{"row":0,"number":11,"at":{"x":210,"y":360}},{"row":0,"number":12,"at":{"x":270,"y":360}},{"row":0,"number":13,"at":{"x":330,"y":360}},{"row":0,"number":14,"at":{"x":390,"y":360}},{"row":1,"number":1,"at":{"x":-390,"y":440}},{"row":1,"number":2,"at":{"x":-330,"y":440}},{"row":1,"number":3,"at":{"x":-270,"y":440}},{"row":1,"number":4,"at":{"x":-210,"y":440}},{"row":1,"number":5,"at":{"x":-150,"y":440}},{"row":1,"number":6,"at":{"x":-90,"y":440}},{"row":1,"number":7,"at":{"x":-30,"y":440}},{"row":1,"number":8,"at":{"x":30,"y":440}},{"row":1,"number":9,"at":{"x":90,"y":440}},{"row":1,"number":10,"at":{"x":150,"y":440}},{"row":1,"number":11,"at":{"x":210,"y":440}},{"row":1,"number":12,"at":{"x":270,"y":440}},{"row":1,"number":13,"at":{"x":330,"y":440}},{"row":1,"number":14,"at":{"x":390,"y":440}},{"row":2,"number":1,"at":{"x":-390,"y":520}},{"row":2,"number":2,"at":{"x":-330,"y":520}},{"row":2,"number":3,"at":{"x":-270,"y":520}},{"row":2,"number":4,"at":{"x":-210,"y":520}},{"row":2,"number":5,"at":{"x":-150,"y":520}},{"row":2,"number":6,"at":{"x":-90,"y":520}},{"row":2,"number":7,"at":{"x":-30,"y":520}},{"row":2,"number":8,"at":{"x":30,"y":520}},{"row":2,"number":9,"at":{"x":90,"y":520}},{"row":2,"number":10,"at":{"x":150,"y":520}},{"row":2,"number":11,"at":{"x":210,"y":520}},{"row":2,"number":12,"at":{"x":270,"y":520}},{"row":2,"number":13,"at":{"x":330,"y":520}},{"row":2,"number":14,"at":{"x":390,"y":520}},{"row":3,"number":1,"at":{"x":-390,"y":600}},{"row":3,"number":2,"at":{"x":-330,"y":600}},{"row":3,"number":3,"at":{"x":-270,"y":600}},{"row":3,"number":4,"at":{"x":-210,"y":600}},{"row":3,"number":5,"at":{"x":-150,"y":600}},{"row":3,"number":6,"at":{"x":-90,"y":600}},{"row":3,"number":7,"at":{"x":-30,"y":600}},{"row":3,"number":8,"at":{"x":30,"y":600}},{"row":3,"number":9,"at":{"x":90,"y":600}},{"row":3,"number":10,"at":{"x":150,"y":600}},{"row":3,"number":11,"at":{"x":210,"y":600}},{"row":3,"number":12,"at":{"x":270,"y":600}},{"row":3,"number":13,"at":{"x":330,"y":600}},{"row":3,"number":14,"at":{"x":390,"y":600}}],"rake":15,"stage_height":0,"stage":{"width":800,"depth":500},"seats_across":14}}