{
"coffee-lots": "{\"yardstick\":{\"estimates\":{\"exchange\":{\"home\":\"usd\",\"rates\":[{\"currency\":\"gtq\",\"per_dollar\":7.7000},{\"currency\":\"hnl\",\"per_dollar\":26.0000},{\"currency\":\"nio\",\"per_dollar\":36.6000},{\"currency\":\"crc\",\"per_dollar\":505.0000},{\"currency\":\"mxn\",\"per_dollar\":18.5000},{\"currency\":\"cop\",\"per_dollar\":4000.0000},{\"currency\":\"pen\",\"per_dollar\":3.6000},{\"currency\":\"brl\",\"per_dollar\":5.5000},{\"currency\":\"etb\",\"per_dollar\":150.0000},{\"currency\":\"kes\",\"per_dollar\":130.0000},{\"currency\":\"rwf\",\"per_dollar\":1450.0000},{\"currency\":\"idr\",\"per_dollar\":16500.0000},{\"currency\":\"eur\",\"per_dollar\":0.8600},{\"currency\":\"gbp\",\"per_dollar\":0.7500},{\"currency\":\"cad\",\"per_dollar\":1.3800},{\"currency\":\"aud\",\"per_dollar\":1.5200},{\"currency\":\"jpy\",\"per_dollar\":150.0000}]},\"cherry_yield\":17.0,\"parchment_yield\":78.0,\"cherry_milling\":1.10,\"parchment_milling\":0.45,\"freight\":1.40,\"roast_loss\":15.0,\"bag_grams\":340,\"bagging\":1.60},\"scales\":{\"poor_cup\":80.00,\"great_cup\":90.00,\"cheap_bag\":5.00,\"dear_bag\":9.00,\"needed_by\":\"2027-04-08\",\"days_late\":50},\"weights\":{\"taste\":4,\"cost\":4,\"moisture\":1,\"arrival\":1,\"fit\":2},\"order\":{}},\"lots\":[{\"id\":1,\"farm\":\"La Esperanza\",\"grower\":\"Marta Xol\",\"coffee\":\"Washed Bourbon\",\"asking\":{\"amount\":520.00,\"terms\":{\"currency\":\"gtq\",\"unit\":\"quintal_100_lb\",\"stage\":\"cherry\"}},\"readings\":{\"cup\":86.50,\"arrival\":\"2027-04-18\",\"fit\":\"good\"},\"offer\":500.00,\"is_sample\":true},{\"id\":2,\"farm\":\"Los Pinos\",\"grower\":\"Wilmer Díaz\",\"coffee\":\"Honey Pacas\",\"asking\":{\"amount\":8400.00,\"terms\":{\"currency\":\"hnl\",\"unit\":\"quintal_46_kg\",\"stage\":\"parchment\"}},\"readings\":{\"moisture\":11.4,\"arrival\":\"2027-04-01\",\"fit\":\"fair\"},\"is_sample\":true},{\"id\":3,\"farm\":\"El Mirador\",\"grower\":\"Ana Portillo\",\"coffee\":\"Natural Pacamara\",\"asking\":{\"amount\":6.25,\"terms\":{\"currency\":\"usd\",\"unit\":\"lb\",\"stage\":\"green\"}},\"readings\":{\"cup\":88.25,\"moisture\":10.6,\"arrival\":\"2027-03-18\",\"fit\":\"good\"},\"is_sample\":true},{\"id\":4,\"farm\":\"Las Nubes\",\"grower\":\"Tomás Guerra\",\"coffee\":\"Washed Catuaí\",\"asking\":{\"amount\":5200.00,\"terms\":{\"currency\":\"gtq\",\"unit\":\"sack_69_kg\",\"stage\":\"green\"}},\"readings\":{\"cup\":83.00,\"moisture\":12.4,\"arrival\":\"2027-04-28\"},\"is_sample\":true}],\"next_id\":5,\"shown\":{\"farm\":\"La Esperanza\",\"grower\":\"Marta Xol\",\"coffee\":\"Washed Bourbon\",\"asking\":{\"amount\":520.00,\"terms\":{\"currency\":\"gtq\",\"unit\":\"quintal_100_lb\",\"stage\":\"cherry\"}},\"offer\":500.00}}",
"stet-draft/09872217-7d58-48c1-ab96-fbfcf68d273f": "{\"id\":\"09872217-7d58-48c1-ab96-fbfcf68d273f\",\"place\":\"/#moisture 1\",\"path\":\"/\",\"key\":\"1[]\",\"presets\":[],\"changes\":[[[\"readings\",\"moisture\"],\"{\\\"kind\\\":\\\"number\\\",\\\"isOptional\\\":true,\\\"names\\\":[],\\\"parts\\\":[],\\\"rowKey\\\":null,\\\"hasPassword\\\":false}\",[5,\"\",\"\",null,false,[]],[1,\"11\",\"11.0\",null,false,[]]]],\"fields\":{\"readings.moisture\":[{\"label\":\"Moisture when dried, %\",\"text\":\"11\"}]},\"changedAt\":1799410807078}",
"stet-draft/631995a0-1668-44df-9048-c79de89be39b": "{\"id\":\"631995a0-1668-44df-9048-c79de89be39b\",\"place\":\"/#offer 1 in GTQ per 100 lb quintal of cherry\",\"path\":\"/\",\"key\":\"1[]\",\"presets\":[],\"changes\":[[[\"offer\"],\"{\\\"kind\\\":\\\"number\\\",\\\"isOptional\\\":true,\\\"names\\\":[],\\\"parts\\\":[],\\\"rowKey\\\":null,\\\"hasPassword\\\":false}\",[1,\"500.00\",\"500.00\",null,false,[]],[1,\"510\",\"510.00\",null,false,[]]]],\"fields\":{\"offer\":[{\"label\":\"Your offer, GTQ\",\"text\":\"510\"}]},\"changedAt\":1799410804799}",
"stet-draft/c8b7ebbc-c5cb-4c3b-af15-a5b0343fa315": "{\"id\":\"c8b7ebbc-c5cb-4c3b-af15-a5b0343fa315\",\"place\":\"/#lot 1 in USD asking GTQ per 100 lb quintal of cherry\",\"path\":\"/\",\"key\":\"1[]\",\"presets\":[],\"changes\":[[[\"asking\",\"amount\"],\"{\\\"kind\\\":\\\"number\\\",\\\"isOptional\\\":false,\\\"names\\\":[],\\\"parts\\\":[],\\\"rowKey\\\":null,\\\"hasPassword\\\":false}\",[0,\"520.00\",\"520.00\",null,false,[]],[0,\"530\",\"530.00\",null,false,[]]],[[\"stock\"],\"{\\\"kind\\\":\\\"number\\\",\\\"isOptional\\\":true,\\\"names\\\":[],\\\"parts\\\":[],\\\"rowKey\\\":null,\\\"hasPassword\\\":false}\",[5,\"\",\"\",null,false,[]],[1,\"90\",\"90\",null,false,[]]]],\"fields\":{\"asking.amount\":[{\"label\":\"Price\",\"text\":\"530\"}],\"stock\":[{\"label\":\"They have\",\"text\":\"90\"}]},\"changedAt\":1799410805940}",
"stet-draft/ff22c193-ac69-49e2-884b-340ecb5ea51b": "{\"id\":\"ff22c193-ac69-49e2-884b-340ecb5ea51b\",\"place\":\"/#lot 0 in USD\",\"path\":\"/\",\"key\":\"null[]\",\"presets\":[],\"changes\":[[[],\"{\\\"kind\\\":\\\"record\\\",\\\"isOptional\\\":true,\\\"names\\\":[\\\"id\\\",\\\"farm\\\",\\\"grower\\\",\\\"coffee\\\",\\\"asking\\\",\\\"stock\\\",\\\"readings\\\",\\\"milling_yield\\\",\\\"freight\\\",\\\"offer\\\",\\\"is_sample\\\"],\\\"parts\\\":[{\\\"kind\\\":\\\"number\\\",\\\"isOptional\\\":false,\\\"names\\\":[],\\\"parts\\\":[],\\\"rowKey\\\":null,\\\"hasPassword\\\":false},{\\\"kind\\\":\\\"text\\\",\\\"isOptional\\\":false,\\\"names\\\":[],\\\"parts\\\":[],\\\"rowKey\\\":null,\\\"hasPassword\\\":false},{\\\"kind\\\":\\\"text\\\",\\\"isOptional\\\":false,\\\"names\\\":[],\\\"parts\\\":[],\\\"rowKey\\\":null,\\\"hasPassword\\\":false},{\\\"kind\\\":\\\"text\\\",\\\"isOptional\\\":false,\\\"names\\\":[],\\\"parts\\\":[],\\\"rowKey\\\":null,\\\"hasPassword\\\":false},{\\\"kind\\\":\\\"record\\\",\\\"isOptional\\\":false,\\\"names\\\":[\\\"amount\\\",\\\"terms\\\"],\\\"parts\\\":[{\\\"kind\\\":\\\"number\\\",\\\"isOptional\\\":false,\\\"names\\\":[],\\\"parts\\\":[],\\\"rowKey\\\":null,\\\"hasPassword\\\":false},{\\\"kind\\\":\\\"record\\\",\\\"isOptional\\\":false,\\\"names\\\":[\\\"currency\\\",\\\"unit\\\",\\\"stage\\\"],\\\"parts\\\":[{\\\"kind\\\":\\\"parsed\\\",\\\"isOptional\\\":false,\\\"names\\\":[],\\\"parts\\\":[],\\\"rowKey\\\":null,\\\"hasPassword\\\":false},{\\\"kind\\\":\\\"parsed\\\",\\\"isOptional\\\":false,\\\"names\\\":[],\\\"parts\\\":[],\\\"rowKey\\\":null,\\\"hasPassword\\\":false},{\\\"kind\\\":\\\"parsed\\\",\\\"isOptional\\\":false,\\\"names\\\":[],\\\"parts\\\":[],\\\"rowKey\\\":null,\\\"hasPassword\\\":false}],\\\"rowKey\\\":null,\\\"hasPassword\\\":false}],\\\"rowKey\\\":null,\\\"hasPassword\\\":false},{\\\"kind\\\":\\\"number\\\",\\\"isOptional\\\":true,\\\"names\\\":[],\\\"parts\\\":[],\\\"rowKey\\\":null,\\\"hasPassword\\\":false},{\\\"kind\\\":\\\"record\\\",\\\"isOptional\\\":false,\\\"names\\\":[\\\"cup\\\",\\\"moisture\\\",\\\"arrival\\\",\\\"fit\\\"],\\\"parts\\\":[{\\\"kind\\\":\\\"number\\\",\\\"isOptional\\\":true,\\\"names\\\":[],\\\"parts\\\":[],\\\"rowKey\\\":null,\\\"hasPassword\\\":false},{\\\"kind\\\":\\\"number\\\",\\\"isOptional\\\":true,\\\"names\\\":[],\\\"parts\\\":[],\\\"rowKey\\\":null,\\\"hasPassword\\\":false},{\\\"kind\\\":\\\"parsed\\\",\\\"isOptional\\\":true,\\\"names\\\":[],\\\"parts\\\":[],\\\"rowKey\\\":null,\\\"hasPassword\\\":false},{\\\"kind\\\":\\\"parsed\\\",\\\"isOptional\\\":true,\\\"names\\\":[],\\\"parts\\\":[],\\\"rowKey\\\":null,\\\"hasPassword\\\":false}],\\\"rowKey\\\":null,\\\"hasPassword\\\":false},{\\\"kind\\\":\\\"number\\\",\\\"isOptional\\\":true,\\\"names\\\":[],\\\"parts\\\":[],\\\"rowKey\\\":null,\\\"hasPassword\\\":false},{\\\"kind\\\":\\\"number\\\",\\\"isOptional\\\":true,\\\"names\\\":[],\\\"parts\\\":[],\\\"rowKey\\\":null,\\\"hasPassword\\\":false},{\\\"kind\\\":\\\"number\\\",\\\"isOptional\\\":true,\\\"names\\\":[],\\\"parts\\\":[],\\\"rowKey\\\":null,\\\"hasPassword\\\":false},{\\\"kind\\\":\\\"flag\\\",\\\"isOptional\\\":false,\\\"names\\\":[],\\\"parts\\\":[],\\\"rowKey\\\":null,\\\"hasPassword\\\":false}],\\\"rowKey\\\":null,\\\"hasPassword\\\":false}\",[5,\"\",\"\",null,false,[[0,\"0\",\"0\",null,false,[]],[0,\"\",\"\",null,false,[]],[0,\"\",\"\",null,false,[]],[0,\"\",\"\",null,false,[]],[0,\"\",\"\",null,false,[[0,\"\",\"\",null,false,[]],[0,\"\",\"\",null,false,[[0,\"\",\"\",null,false,[]],[0,\"\",\"\",null,false,[]],[0,\"\",\"\",null,false,[]]]]]],[5,\"\",\"\",null,false,[]],[0,\"\",\"\",null,false,[[5,\"\",\"\",null,false,[]],[5,\"\",\"\",null,false,[]],[5,\"\",\"\",null,false,[]],[5,\"\",\"\",null,false,[]]]],[5,\"\",\"\",null,false,[]],[5,\"\",\"\",null,false,[]],[5,\"\",\"\",null,false,[]],[0,\"false\",\"false\",null,false,[]]],[[0,\"0\",\"0\",null,false,[]],[0,\"\",\"\",null,false,[]],[0,\"\",\"\",null,false,[]],[0,\"\",\"\",null,false,[]],[0,\"\",\"\",null,false,[[0,\"\",\"\",null,false,[]],[0,\"\",\"\",null,false,[[0,\"\",\"\",null,false,[]],[0,\"\",\"\",null,false,[]],[0,\"\",\"\",null,false,[]]]]]],[5,\"\",\"\",null,false,[]],[0,\"\",\"\",null,false,[[5,\"\",\"\",null,false,[]],[5,\"\",\"\",null,false,[]],[5,\"\",\"\",null,false,[]],[5,\"\",\"\",null,false,[]]]],[5,\"\",\"\",null,false,[]],[5,\"\",\"\",null,false,[]],[5,\"\",\"\",null,false,[]],[0,\"false\",\"false\",null,false,[]]]],[5,\"\",\"\",null,false,[[0,\"0\",\"0\",null,false,[]],[0,\"El Roble\",\"El Roble\",null,false,[]],[0,\"Rosa Pop\",\"Rosa Pop\",null,false,[]],[0,\"Washed\",\"Washed\",null,false,[]],[0,\"\",\"\",null,false,[[0,\"2400\",\"2400.00\",null,false,[]],[0,\"\",\"\",null,false,[[0,\"gtq\",\"gtq\",null,false,[]],[0,\"quintal_100_lb\",\"quintal_100_lb\",null,false,[]],[0,\"parchment\",\"parchment\",null,false,[]]]]]],[1,\"40\",\"40\",null,false,[]],[0,\"\",\"\",null,false,[[1,\"8x\",\"8x\",null,false,[]],[1,\"10.5\",\"10.5\",null,false,[]],[1,\"2027-04-01\",\"2027-04-01\",null,false,[]],[1,\"good\",\"good\",null,false,[]]]],[1,\"80\",\"80.0\",null,false,[]],[1,\"2\",\"2.00\",null,false,[]],[5,\"\",\"\",null,false,[]],[0,\"false\",\"false\",null,false,[]]],[[0,\"0\",\"0\",null,false,[]],[0,\"\",\"\",null,false,[]],[0,\"\",\"\",null,false,[]],[0,\"\",\"\",null,false,[]],[0,\"\",\"\",null,false,[[0,\"\",\"\",null,false,[]],[0,\"\",\"\",null,false,[[0,\"\",\"\",null,false,[]],[0,\"\",\"\",null,false,[]],[0,\"\",\"\",null,false,[]]]]]],[5,\"\",\"\",null,false,[]],[0,\"\",\"\",null,false,[[5,\"\",\"\",null,false,[]],[5,\"\",\"\",null,false,[]],[5,\"\",\"\",null,false,[]],[5,\"\",\"\",null,false,[]]]],[5,\"\",\"\",null,false,[]],[5,\"\",\"\",null,false,[]],[5,\"\",\"\",null,false,[]],[0,\"false\",\"false\",null,false,[]]]]]],\"fields\":{\"farm\":[{\"label\":\"Farm\",\"text\":\"El Roble\"}],\"grower\":[{\"label\":\"Grower\",\"text\":\"Rosa Pop\"}],\"coffee\":[{\"label\":\"Process and variety\",\"text\":\"Washed\"}],\"asking.amount\":[{\"label\":\"Price\",\"text\":\"2400\"}],\"asking.terms.currency\":[{\"label\":\"In\",\"text\":\"Guatemalan quetzales\"}],\"asking.terms.unit\":[{\"label\":\"Per\",\"text\":\"100 lb quintal\"}],\"asking.terms.stage\":[{\"label\":\"Of\",\"text\":\"parchment\"}],\"stock\":[{\"label\":\"They have\",\"text\":\"40\"}],\"readings.cup\":[{\"label\":\"Cupping score\",\"text\":\"8x\"}],\"readings.moisture\":[{\"label\":\"Moisture when dried, %\",\"text\":\"10.5\"}],\"readings.arrival\":[{\"label\":\"Reaches your roastery\",\"text\":\"2027-04-01\"}],\"readings.fit\":[{\"label\":\"Fit with your blend\",\"text\":\"Good\"}],\"milling_yield\":[{\"label\":\"Yield as green, %\",\"text\":\"80\"}],\"freight\":[{\"label\":\"Freight, USD per kg\",\"text\":\"2\"}]},\"changedAt\":1799410803664}"
}
