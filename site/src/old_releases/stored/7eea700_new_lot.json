{"id":"ce32feb0-cc80-4429-a900-9b06bee105c2","place":"/#lot 0 in USD","path":"/","key":"null[]","presets":[],"changes":[[[],"{\"kind\":\"record\",\"isOptional\":true,\"names\":[\"id\",\"farm\",\"grower\",\"coffee\",\"asking\",\"readings\",\"milling_yield\",\"freight\",\"offer\",\"is_sample\"],\"parts\":[{\"kind\":\"number\",\"isOptional\":false,\"names\":[],\"parts\":[],\"rowKey\":null,\"hasPassword\":false},{\"kind\":\"text\",\"isOptional\":false,\"names\":[],\"parts\":[],\"rowKey\":null,\"hasPassword\":false},{\"kind\":\"text\",\"isOptional\":false,\"names\":[],\"parts\":[],\"rowKey\":null,\"hasPassword\":false},{\"kind\":\"text\",\"isOptional\":false,\"names\":[],\"parts\":[],\"rowKey\":null,\"hasPassword\":false},{\"kind\":\"record\",\"isOptional\":false,\"names\":[\"amount\",\"terms\"],\"parts\":[{\"kind\":\"number\",\"isOptional\":false,\"names\":[],\"parts\":[],\"rowKey\":null,\"hasPassword\":false},{\"kind\":\"record\",\"isOptional\":false,\"names\":[\"currency\",\"unit\",\"stage\"],\"parts\":[{\"kind\":\"parsed\",\"isOptional\":false,\"names\":[],\"parts\":[],\"rowKey\":null,\"hasPassword\":false},{\"kind\":\"parsed\",\"isOptional\":false,\"names\":[],\"parts\":[],\"rowKey\":null,\"hasPassword\":false},{\"kind\":\"parsed\",\"isOptional\":false,\"names\":[],\"parts\":[],\"rowKey\":null,\"hasPassword\":false}],\"rowKey\":null,\"hasPassword\":false}],\"rowKey\":null,\"hasPassword\":false},{\"kind\":\"record\",\"isOptional\":false,\"names\":[\"cup\",\"moisture\",\"arrival\",\"fit\"],\"parts\":[{\"kind\":\"number\",\"isOptional\":true,\"names\":[],\"parts\":[],\"rowKey\":null,\"hasPassword\":false},{\"kind\":\"number\",\"isOptional\":true,\"names\":[],\"parts\":[],\"rowKey\":null,\"hasPassword\":false},{\"kind\":\"parsed\",\"isOptional\":true,\"names\":[],\"parts\":[],\"rowKey\":null,\"hasPassword\":false},{\"kind\":\"parsed\",\"isOptional\":true,\"names\":[],\"parts\":[],\"rowKey\":null,\"hasPassword\":false}],\"rowKey\":null,\"hasPassword\":false},{\"kind\":\"number\",\"isOptional\":true,\"names\":[],\"parts\":[],\"rowKey\":null,\"hasPassword\":false},{\"kind\":\"number\",\"isOptional\":true,\"names\":[],\"parts\":[],\"rowKey\":null,\"hasPassword\":false},{\"kind\":\"number\",\"isOptional\":true,\"names\":[],\"parts\":[],\"rowKey\":null,\"hasPassword\":false},{\"kind\":\"flag\",\"isOptional\":false,\"names\":[],\"parts\":[],\"rowKey\":null,\"hasPassword\":false}],\"rowKey\":null,\"hasPassword\":false}",[5,"","",null,false,[[0,"0","0",null,false,[]],[0,"","",null,false,[]],[0,"","",null,false,[]],[0,"","",null,false,[]],[0,"","",null,false,[[0,"","",null,false,[]],[0,"","",null,false,[[0,"","",null,false,[]],[0,"","",null,false,[]],[0,"","",null,false,[]]]]]],[0,"","",null,false,[[5,"","",null,false,[]],[5,"","",null,false,[]],[5,"","",null,false,[]],[5,"","",null,false,[]]]],[5,"","",null,false,[]],[5,"","",null,false,[]],[5,"","",null,false,[]],[0,"false","false",null,false,[]]],[[0,"0","0",null,false,[]],[0,"","",null,false,[]],[0,"","",null,false,[]],[0,"","",null,false,[]],[0,"","",null,false,[[0,"","",null,false,[]],[0,"","",null,false,[[0,"","",null,false,[]],[0,"","",null,false,[]],[0,"","",null,false,[]]]]]],[0,"","",null,false,[[5,"","",null,false,[]],[5,"","",null,false,[]],[5,"","",null,false,[]],[5,"","",null,false,[]]]],[5,"","",null,false,[]],[5,"","",null,false,[]],[5,"","",null,false,[]],[0,"false","false",null,false,[]]]],[5,"","",null,false,[[0,"0","0",null,false,[]],[0,"El Roble","El Roble",null,false,[]],[0,"Rosa Pop","Rosa Pop",null,false,[]],[0,"Washed","Washed",null,false,[]],[0,"","",null,false,[[0,"2400","2400.00",null,false,[]],[0,"","",null,false,[[0,"gtq","gtq",null,false,[]],[0,"quintal_100_lb","quintal_100_lb",null,false,[]],[0,"parchment","parchment",null,false,[]]]]]],[0,"","",null,false,[[1,"8x","8x",null,false,[]],[1,"10.5","10.5",null,false,[]],[1,"2027-04-01","2027-04-01",null,false,[]],[1,"good","good",null,false,[]]]],[1,"80","80.0",null,false,[]],[1,"2","2.00",null,false,[]],[5,"","",null,false,[]],[0,"false","false",null,false,[]]],[[0,"0","0",null,false,[]],[0,"","",null,false,[]],[0,"","",null,false,[]],[0,"","",null,false,[]],[0,"","",null,false,[[0,"","",null,false,[]],[0,"","",null,false,[[0,"","",null,false,[]],[0,"","",null,false,[]],[0,"","",null,false,[]]]]]],[0,"","",null,false,[[5,"","",null,false,[]],[5,"","",null,false,[]],[5,"","",null,false,[]],[5,"","",null,false,[]]]],[5,"","",null,false,[]],[5,"","",null,false,[]],[5,"","",null,false,[]],[0,"false","false",null,false,[]]]]]],"fields":{"farm":[{"label":"Farm","text":"El Roble"}],"grower":[{"label":"Grower","text":"Rosa Pop"}],"coffee":[{"label":"Process and variety","text":"Washed"}],"asking.amount":[{"label":"Price","text":"2400"}],"asking.terms.currency":[{"label":"In","text":"Guatemalan quetzales"}],"asking.terms.unit":[{"label":"Per","text":"100 lb quintal"}],"asking.terms.stage":[{"label":"Of","text":"parchment"}],"readings.cup":[{"label":"Cupping score","text":"8x"}],"readings.moisture":[{"label":"Moisture when dried, %","text":"10.5"}],"readings.arrival":[{"label":"Reaches your roastery","text":"2027-04-01"}],"readings.fit":[{"label":"Fit with your blend","text":"Good"}],"milling_yield":[{"label":"Yield as green, %","text":"80"}],"freight":[{"label":"Freight, USD per kg","text":"2"}]},"changedAt":1799406131835}
