{"signs":[[4,{"id":4,"label":"YOU","meaning":"","note":"","sketch":{"backdrop":"blank","marks":[]},"is_learned":true}],[6,{"id":6,"label":"WANT","meaning":"","note":"","sketch":{"backdrop":"blank","marks":[]},"is_learned":true}],[8,{"id":8,"label":"MILK","meaning":"","note":"","sketch":{"backdrop":"blank","marks":[]},"is_learned":true}],[11,{"id":11,"label":"EAT","meaning":"","note":"","sketch":{"backdrop":"blank","marks":[]},"is_learned":true}],[13,{"id":13,"label":"FINISH","meaning":"","note":"","sketch":{"backdrop":"blank","marks":[]},"is_learned":true}],[18,{"id":18,"label":"BATH","meaning":"","note":"","sketch":{"backdrop":"blank","marks":[]},"is_learned":true}],[20,{"id":20,"label":"TIME","meaning":"","note":"","sketch":{"backdrop":"blank","marks":[]},"is_learned":true}],[23,{"id":23,"label":"DUCK","meaning":"","note":"","sketch":{"backdrop":"blank","marks":[]},"is_learned":true}],[25,{"id":25,"label":"WHERE","meaning":"","note":"","sketch":{"backdrop":"blank","marks":[]},"is_learned":true}],[32,{"id":32,"label":"BOOK","meaning":"","note":"","sketch":{"backdrop":"blank","marks":[]},"is_learned":true}],[37,{"id":37,"label":"GO","meaning":"","note":"","sketch":{"backdrop":"blank","marks":[]},"is_learned":true}],[39,{"id":39,"label":"PLAY","meaning":"","note":"","sketch":{"backdrop":"blank","marks":[]},"is_learned":true}]],"sheets":[{"id":1,"title":"Meals","phrases":[{"id":3,"cards":[{"id":5,"sign":4,"cues":[{"face":"brows_up","words":"Eyebrows raised"}]},{"id":7,"sign":6,"cues":[{"face":"brows_up","words":"Eyebrows raised"}]},{"id":9,"sign":8,"cues":[{"face":"brows_up","words":"Eyebrows raised"}]}],"translation":"Do you want milk?","review":"in_turn"},{"id":10,"cards":[{"id":12,"sign":11,"cues":[]},{"id":14,"sign":13,"cues":[]}],"translation":"All done.","review":"in_turn"}],"card_size":"medium","gaps":{"pattern":"every_other","chosen":[]},"review_size":6,"review_phrases":0},{"id":15,"title":"Bath","phrases":[{"id":17,"cards":[{"id":19,"sign":18,"cues":[]},{"id":21,"sign":20,"cues":[]}],"translation":"Bath time!","review":"in_turn"},{"id":22,"cards":[{"id":24,"sign":23,"cues":[]},{"id":26,"sign":25,"cues":[{"face":"brows_down","words":"Eyebrows lowered"}]}],"translation":"Where's the duck?","review":"in_turn"}],"card_size":"medium","gaps":{"pattern":"every_other","chosen":[]},"review_size":6,"review_phrases":0},{"id":27,"title":"Bed","phrases":[{"id":29,"cards":[{"id":30,"sign":4,"cues":[{"face":"brows_up","words":"Eyebrows raised"}]},{"id":31,"sign":6,"cues":[{"face":"brows_up","words":"Eyebrows raised"}]},{"id":33,"sign":32,"cues":[{"face":"brows_up","words":"Eyebrows raised"}]}],"translation":"Do you want a book?","review":"in_turn"}],"card_size":"medium","gaps":{"pattern":"every_other","chosen":[]},"review_size":6,"review_phrases":0},{"id":34,"title":"Park","phrases":[{"id":36,"cards":[{"id":38,"sign":37,"cues":[]},{"id":40,"sign":39,"cues":[]}],"translation":"Let's play.","review":"in_turn"}],"card_size":"medium","gaps":{"pattern":"every_other","chosen":[]},"review_size":6,"review_phrases":0}],"next_id":41,"is_example":false}
