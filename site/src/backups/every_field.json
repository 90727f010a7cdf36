{"signs":[[1,{"id":1,"label":"MILK","meaning":"milk","note":"Squeeze a fist","sketch":{"backdrop":"body","marks":[{"line":[[10,20],[30,40]]},{"arrow":[[50,60],[200,60]]},{"hand":{"shape":"fist","at":[100,300],"angle":90,"is_mirrored":true}}]},"is_learned":false}],[2,{"id":2,"label":"MORE","meaning":"","note":"","sketch":{"backdrop":"blank","marks":[]},"is_learned":true}],[3,{"id":3,"label":"BATH","meaning":"","note":"","sketch":{"backdrop":"blank","marks":[]},"is_learned":false}]],"sheets":[{"id":4,"title":"Meals","phrases":[{"id":5,"cards":[{"id":6,"sign":1,"cues":[{"face":"other","words":"Lean in"}]}],"translation":"Milk!","review":"left_out","is_practiced":false},{"id":7,"cards":[{"id":8,"sign":2,"cues":[]}],"translation":"","review":"first","is_practiced":true}],"card_size":"large","gaps":{"pattern":"learned","chosen":[[6,true]]},"review_size":3,"review_phrases":0},{"id":9,"title":"Bath","phrases":[{"id":10,"cards":[{"id":11,"sign":3,"cues":[]}],"translation":"","review":"in_turn","is_practiced":true}],"card_size":"small","gaps":{"pattern":"cues","chosen":[]},"review_size":9,"review_phrases":2}],"next_id":12,"is_example":false}