{"signs":[[4,{"id":4,"label":"DON'T","meaning":"","note":"","sketch":{"backdrop":"blank","marks":[]},"is_learned":false}],[6,{"id":6,"label":"DON’T","meaning":"","note":"","sketch":{"backdrop":"blank","marks":[]},"is_learned":false}]],"sheets":[{"id":1,"title":"","phrases":[{"id":3,"cards":[{"id":5,"sign":4,"cues":[]},{"id":7,"sign":6,"cues":[]}],"translation":""}],"card_size":"medium","gaps":{"pattern":"every_other","chosen":[]},"review_size":4}],"next_id":8,"is_example":false}