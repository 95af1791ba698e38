{
"stet-draft/a41b989e-75f3-4ab1-8114-7eb357a4609b": "{\"id\":\"a41b989e-75f3-4ab1-8114-7eb357a4609b\",\"place\":\"/#estimates\",\"path\":\"/\",\"key\":\"estimates[]\",\"presets\":[],\"changes\":[[[\"estimates\",\"freight\"],\"{\\\"kind\\\":\\\"number\\\",\\\"isOptional\\\":false,\\\"names\\\":[],\\\"parts\\\":[],\\\"rowKey\\\":null,\\\"hasPassword\\\":false}\",[0,\"1.40\",\"1.40\",null,false,[]],[0,\"2\",\"2.00\",null,false,[]]]],\"fields\":{\"estimates.freight\":[{\"label\":\"Freight, USD per kg\",\"text\":\"2\"}]},\"changedAt\":1799421813168}",
"stet-draft/b493f13f-9d9f-45fb-b1ca-e1894126c5c7": "{\"id\":\"b493f13f-9d9f-45fb-b1ca-e1894126c5c7\",\"place\":\"/#rates\",\"path\":\"/\",\"key\":\"rates[]\",\"presets\":[],\"changes\":[[[\"rates\",\"[\\\"./site/src/rules/money.ExchangeRate\\\",\\\"hnl\\\"]\",\"per_dollar\"],\"{\\\"kind\\\":\\\"number\\\",\\\"isOptional\\\":false,\\\"names\\\":[],\\\"parts\\\":[],\\\"rowKey\\\":null,\\\"hasPassword\\\":false}\",[0,\"26.0000\",\"26.0000\",null,false,[]],[0,\"27\",\"27.0000\",null,false,[]],[2,[0],231275610]]],\"fields\":{\"rates.0.per_dollar\":[],\"rates.1.per_dollar\":[{\"label\":\"Honduran lempiras\",\"text\":\"27\"}],\"rates.2.per_dollar\":[],\"rates.3.per_dollar\":[],\"rates.4.per_dollar\":[],\"rates.5.per_dollar\":[],\"rates.6.per_dollar\":[],\"rates.7.per_dollar\":[],\"rates.8.per_dollar\":[],\"rates.9.per_dollar\":[],\"rates.10.per_dollar\":[],\"rates.11.per_dollar\":[],\"rates.12.per_dollar\":[],\"rates.13.per_dollar\":[],\"rates.14.per_dollar\":[],\"rates.15.per_dollar\":[],\"rates.16.per_dollar\":[]},\"changedAt\":1799421814600}"
}
