{"yardstick":{
"estimates":{"exchange":{"home":"usd","rates":[{"currency":"gtq","per_dollar":7.7000},{"currency":"hnl","per_dollar":26.0000}]},"cherry_yield":17.0,"parchment_yield":78.0,"cherry_milling":1.10,"parchment_milling":0.45,"freight":1.40,"roast_loss":15.0,"bag_grams":340,"bagging":1.60},
"scales":{"poor_cup":80.00,"great_cup":90.00,"cheap_bag":5.00,"dear_bag":9.00,"needed_by":"2027-04-08","days_late":50},
"weights":{"taste":4,"cost":4,"moisture":1,"arrival":1,"fit":2}},
"lots":[
{"id":1,"farm":"La Esperanza","grower":"Marta Xol","coffee":"Washed Bourbon","asking":{"amount":520.00,"terms":{"currency":"gtq","unit":"quintal_100_lb","stage":"cherry"}},"readings":{"cup":86.50,"arrival":"2027-04-18","fit":"good"},"is_sample":true},
{"id":2,"farm":"Los Pinos","grower":"Wilmer Díaz","coffee":"Honey Pacas","asking":{"amount":8400.00,"terms":{"currency":"hnl","unit":"quintal_46_kg","stage":"parchment"}},"readings":{"moisture":11.4,"arrival":"2027-04-01","fit":"fair"},"is_sample":true},
{"id":3,"farm":"El Mirador","grower":"Ana Portillo","coffee":"Natural Pacamara","asking":{"amount":6.25,"terms":{"currency":"usd","unit":"lb","stage":"green"}},"readings":{"cup":88.25,"moisture":10.6,"arrival":"2027-03-18","fit":"good"},"is_sample":true},
{"id":4,"farm":"Las Nubes","grower":"Tomás Guerra","coffee":"Washed Catuaí","asking":{"amount":5200.00,"terms":{"currency":"gtq","unit":"sack_69_kg","stage":"green"}},"readings":{"cup":83.00,"moisture":12.4,"arrival":"2027-04-28"},"is_sample":true},
{"id":5,"farm":"El Roble","grower":"","coffee":"","asking":{"amount":4.50,"terms":{"currency":"usd","unit":"lb","stage":"green"}},"readings":{"cup":85.00,"moisture":10.5,"fit":"good"},"is_sample":false}
],"next_id":6}
