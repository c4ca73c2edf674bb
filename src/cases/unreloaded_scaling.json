{"versions":[{"tag":"frgkhtrspndc","memory":{"figures":[{"key":"efficiency","seen":"72","age":1,"is_held":false,"settled":{"written":"72","value":72,"places":0}},{"key":"batch","seen":"20.0","age":2,"is_held":false,"settled":{"written":"20.0","value":20,"places":1}},{"key":"pale","seen":"5.20","age":3,"is_held":false,"settled":{"written":"5.20","value":5.2,"places":2}},{"key":"munich","seen":"0.60","age":4,"is_held":false,"settled":{"written":"0.60","value":0.6,"places":2}},{"key":"crystal","seen":"0.60","age":0,"is_held":true,"settled":{"written":"0.20","value":0.2,"places":2}},{"key":"magnum","seen":"25","age":5,"is_held":false,"settled":{"written":"25","value":25,"places":0}},{"key":"citra","seen":"50","age":6,"is_held":false,"settled":{"written":"50","value":50,"places":0}},{"key":"dry hop","seen":"100","age":7,"is_held":false,"settled":{"written":"100","value":100,"places":0}},{"key":"og","seen":"1.066","age":8,"is_held":false,"settled":{"written":"1.066","value":1.0659664,"places":3}},{"key":"ibu","seen":"54.4","age":9,"is_held":false,"settled":{"written":"54.4","value":54.39240419410802,"places":1}},{"key":"srm","seen":"9.02","age":10,"is_held":false,"settled":{"written":"9.02","value":9.01582763575515,"places":2}}],"status":{"replaced":["15443674399770663260",[null,null,null,null,null,null,null,null,null,null,null]]},"disputes":[],"basis":{"formulas":["OG = 1 + (Pale * 308 + Munich * 290 + Crystal * 284) * Efficiency / 100 / Batch / 1000","IBU = 1.65 * 0.000125^(OG - 1) / 4.15 * (Magnum * 118 + Citra * 40) / Batch","SRM = 1.4922 * ((Pale * 3 + Munich * 9 + Crystal * 60) * 8.345 / Batch)^0.6859"],"locks":[true,false,false,false,false,false,false,false,true,false,false],"groups":[[2,3,4],[5,6,7]],"disputes":[],"replacements":[]},"replacements":[null,null,{"value":4.86731245776076},{"value":0.5616129758954722},{"value":0.6},{"value":25},{"value":50},{"value":100},null,null,null]}},{"tag":"pgnffncfhfsn","memory":{"figures":[{"key":"efficiency","seen":"72","age":1,"is_held":false,"settled":{"written":"72","value":72,"places":0}},{"key":"batch","seen":"20.0","age":2,"is_held":false,"settled":{"written":"20.0","value":20,"places":1}},{"key":"pale","seen":"4.87","age":3,"is_held":false,"settled":{"written":"4.87","value":4.86731245776076,"places":2}},{"key":"munich","seen":"0.56","age":4,"is_held":false,"settled":{"written":"0.56","value":0.5616129758954722,"places":2}},{"key":"crystal","seen":"0.60","age":0,"is_held":false,"settled":{"written":"0.60","value":0.6,"places":2}},{"key":"magnum","seen":"25","age":5,"is_held":false,"settled":{"written":"25","value":25,"places":0}},{"key":"citra","seen":"50","age":6,"is_held":false,"settled":{"written":"50","value":50,"places":0}},{"key":"dry hop","seen":"100","age":7,"is_held":false,"settled":{"written":"100","value":100,"places":0}},{"key":"og","seen":"1.066","age":8,"is_held":false,"settled":{"written":"1.066","value":1.0659664,"places":3}},{"key":"ibu","seen":"54.4","age":9,"is_held":false,"settled":{"written":"54.4","value":54.39240419410802,"places":1}},{"key":"srm","seen":"12.90","age":10,"is_held":false,"settled":{"written":"12.90","value":12.903454472920707,"places":2}}],"status":{"balanced":["OG = 1 + (Pale * 308 + Munich * 290 + Crystal * 284) * Efficiency / 100 / Batch / 1000","IBU = 1.65 * 0.000125^(OG - 1) / 4.15 * (Magnum * 118 + Citra * 40) / Batch","SRM = 1.4922 * ((Pale * 3 + Munich * 9 + Crystal * 60) * 8.345 / Batch)^0.6859"]},"disputes":[],"replacements":[]}}]}