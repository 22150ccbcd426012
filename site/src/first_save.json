{"ticks":120,"meals":[{"name":"Potato soup","day":0},{"name":"Green omelette","day":6},{"name":"Stir-fry","day":11},{"name":"Sunday roast","day":15},{"name":"Pizza night","day":21},{"name":"Potato soup","day":26},{"name":"Nan's birthday","day":29}],"floor":4,"scraps":[{"kind":"paper","meal":0,"served":48000,"portions":[],"worm":0,"gas":16006,"water":6388,"harvested_food":11286,"harvested_compost":14320,"harvested_worm":0},{"kind":"peelings","meal":0,"served":250000,"portions":[],"worm":0,"gas":58214,"water":67233,"harvested_food":4512,"harvested_compost":120041,"harvested_worm":0},{"kind":"greens","meal":0,"served":100000,"portions":[],"worm":0,"gas":14078,"water":32706,"harvested_food":179,"harvested_compost":49032,"harvested_worm":4005},{"kind":"paper","meal":1,"served":48000,"portions":[],"worm":0,"gas":13286,"water":5820,"harvested_food":16451,"harvested_compost":11728,"harvested_worm":715},{"kind":"greens","meal":1,"served":150000,"portions":[],"worm":1704,"gas":20879,"water":50493,"harvested_food":2938,"harvested_compost":70534,"harvested_worm":3452},{"kind":"coffee","meal":1,"served":50000,"portions":[],"worm":1838,"gas":11808,"water":11265,"harvested_food":1925,"harvested_compost":23164,"harvested_worm":0},{"kind":"eggshell","meal":1,"served":100000,"portions":[],"worm":1317,"gas":33530,"water":4335,"harvested_food":35285,"harvested_compost":25533,"harvested_worm":0},{"kind":"paper","meal":2,"served":48000,"portions":[[{"layer":4,"column":1},{"firm":0,"soft":0,"compost":120}],[{"layer":4,"column":0},{"firm":0,"soft":0,"compost":352}],[{"layer":4,"column":3},{"firm":0,"soft":0,"compost":120}]],"worm":548,"gas":13772,"water":6370,"harvested_food":11182,"harvested_compost":15536,"harvested_worm":0},{"kind":"peelings","meal":2,"served":150000,"portions":[[{"layer":4,"column":1},{"firm":0,"soft":0,"compost":240}],[{"layer":4,"column":0},{"firm":0,"soft":0,"compost":240}],[{"layer":4,"column":2},{"firm":0,"soft":0,"compost":120}],[{"layer":4,"column":3},{"firm":0,"soft":0,"compost":120}]],"worm":3007,"gas":29942,"water":42648,"harvested_food":4592,"harvested_compost":69091,"harvested_worm":0},{"kind":"greens","meal":2,"served":200000,"portions":[[{"layer":4,"column":0},{"firm":0,"soft":0,"compost":240}]],"worm":4793,"gas":27875,"water":70048,"harvested_food":911,"harvested_compost":96133,"harvested_worm":0},{"kind":"paper","meal":2,"served":50000,"portions":[[{"layer":4,"column":1},{"firm":0,"soft":0,"compost":120}],[{"layer":4,"column":0},{"firm":0,"soft":0,"compost":240}]],"worm":601,"gas":15430,"water":7462,"harvested_food":7240,"harvested_compost":18907,"harvested_worm":0},{"kind":"paper","meal":3,"served":48000,"portions":[[{"layer":4,"column":5},{"firm":0,"soft":0,"compost":323}],[{"layer":4,"column":1},{"firm":0,"soft":0,"compost":517}],[{"layer":4,"column":3},{"firm":0,"soft":0,"compost":232}],[{"layer":4,"column":0},{"firm":0,"soft":0,"compost":1653}],[{"layer":4,"column":2},{"firm":0,"soft":0,"compost":1102}]],"worm":309,"gas":14818,"water":7035,"harvested_food":9165,"harvested_compost":12846,"harvested_worm":0},{"kind":"peelings","meal":3,"served":350000,"portions":[[{"layer":5,"column":5},{"firm":0,"soft":0,"compost":240}],[{"layer":5,"column":3},{"firm":0,"soft":0,"compost":360}],[{"layer":4,"column":5},{"firm":0,"soft":0,"compost":464}],[{"layer":4,"column":2},{"firm":0,"soft":0,"compost":360}],[{"layer":4,"column":3},{"firm":0,"soft":0,"compost":1744}]],"worm":2791,"gas":72863,"water":105375,"harvested_food":21538,"harvested_compost":144265,"harvested_worm":0},{"kind":"greens","meal":3,"served":150000,"portions":[[{"layer":5,"column":5},{"firm":0,"soft":0,"compost":240}],[{"layer":5,"column":3},{"firm":0,"soft":0,"compost":120}],[{"layer":4,"column":5},{"firm":0,"soft":0,"compost":266}],[{"layer":4,"column":3},{"firm":0,"soft":0,"compost":185}]],"worm":1214,"gas":22753,"water":57487,"harvested_food":1652,"harvested_compost":66083,"harvested_worm":0},{"kind":"bread","meal":3,"served":50000,"portions":[],"worm":421,"gas":16638,"water":9756,"harvested_food":1534,"harvested_compost":21651,"harvested_worm":0},{"kind":"coffee","meal":3,"served":50000,"portions":[[{"layer":4,"column":5},{"firm":0,"soft":0,"compost":240}],[{"layer":4,"column":3},{"firm":0,"soft":0,"compost":331}]],"worm":462,"gas":12788,"water":12585,"harvested_food":1821,"harvested_compost":21773,"harvested_worm":0},{"kind":"paper","meal":4,"served":48000,"portions":[[{"layer":4,"column":0},{"firm":1510,"soft":1447,"compost":858}],[{"layer":4,"column":1},{"firm":1408,"soft":884,"compost":1132}],[{"layer":4,"column":2},{"firm":1606,"soft":2318,"compost":623}],[{"layer":4,"column":3},{"firm":1823,"soft":783,"compost":900}],[{"layer":4,"column":4},{"firm":1995,"soft":3387,"compost":76}],[{"layer":4,"column":5},{"firm":1983,"soft":62,"compost":938}],[{"layer":4,"column":6},{"firm":1990,"soft":3391,"compost":76}],[{"layer":4,"column":7},{"firm":1995,"soft":3387,"compost":76}],[{"layer":5,"column":3},{"firm":0,"soft":0,"compost":816}],[{"layer":5,"column":5},{"firm":0,"soft":0,"compost":944}]],"worm":96,"gas":7678,"water":3578,"harvested_food":0,"harvested_compost":240,"harvested_worm":0},{"kind":"greens","meal":4,"served":50000,"portions":[[{"layer":4,"column":0},{"firm":473,"soft":2218,"compost":5120}],[{"layer":4,"column":1},{"firm":395,"soft":748,"compost":5010}],[{"layer":4,"column":2},{"firm":370,"soft":399,"compost":4109}],[{"layer":4,"column":3},{"firm":259,"soft":43,"compost":2250}],[{"layer":5,"column":3},{"firm":0,"soft":0,"compost":824}]],"worm":257,"gas":7625,"water":19196,"harvested_food":0,"harvested_compost":704,"harvested_worm":0},{"kind":"bread","meal":4,"served":150000,"portions":[[{"layer":4,"column":0},{"firm":2959,"soft":4147,"compost":13174}],[{"layer":4,"column":1},{"firm":2572,"soft":5990,"compost":16968}],[{"layer":4,"column":2},{"firm":2246,"soft":3831,"compost":10093}],[{"layer":4,"column":3},{"firm":1457,"soft":93,"compost":5978}],[{"layer":5,"column":3},{"firm":0,"soft":0,"compost":1640}],[{"layer":6,"column":3},{"firm":0,"soft":0,"compost":120}]],"worm":770,"gas":46444,"water":28134,"harvested_food":0,"harvested_compost":3384,"harvested_worm":0},{"kind":"paper","meal":4,"served":150000,"portions":[[{"layer":4,"column":0},{"firm":12656,"soft":16092,"compost":6394}],[{"layer":4,"column":1},{"firm":11803,"soft":14699,"compost":6687}],[{"layer":4,"column":2},{"firm":8967,"soft":9559,"compost":5900}],[{"layer":4,"column":3},{"firm":5086,"soft":2391,"compost":3169}],[{"layer":5,"column":3},{"firm":0,"soft":0,"compost":1632}],[{"layer":6,"column":3},{"firm":0,"soft":0,"compost":120}]],"worm":352,"gas":29214,"water":14815,"harvested_food":0,"harvested_compost":464,"harvested_worm":0},{"kind":"paper","meal":5,"served":48000,"portions":[[{"layer":5,"column":0},{"firm":3631,"soft":2198,"compost":18}],[{"layer":5,"column":1},{"firm":3615,"soft":2205,"compost":20}],[{"layer":5,"column":2},{"firm":3652,"soft":2180,"compost":18}],[{"layer":5,"column":3},{"firm":3624,"soft":1358,"compost":12}],[{"layer":5,"column":4},{"firm":3523,"soft":1784,"compost":726}],[{"layer":5,"column":5},{"firm":3458,"soft":2254,"compost":35}],[{"layer":5,"column":6},{"firm":3523,"soft":2226,"compost":31}],[{"layer":5,"column":7},{"firm":3640,"soft":2177,"compost":20}]],"worm":9,"gas":1466,"water":597,"harvested_food":0,"harvested_compost":0,"harvested_worm":0},{"kind":"peelings","meal":5,"served":250000,"portions":[[{"layer":5,"column":3},{"firm":12271,"soft":7331,"compost":2112}],[{"layer":5,"column":4},{"firm":23510,"soft":20576,"compost":5188}],[{"layer":5,"column":5},{"firm":34347,"soft":31799,"compost":6787}],[{"layer":5,"column":6},{"firm":23510,"soft":23086,"compost":3942}],[{"layer":5,"column":7},{"firm":12376,"soft":13735,"compost":639}],[{"layer":6,"column":3},{"firm":0,"soft":0,"compost":816}],[{"layer":6,"column":4},{"firm":0,"soft":0,"compost":120}]],"worm":260,"gas":11298,"water":16297,"harvested_food":0,"harvested_compost":0,"harvested_worm":0},{"kind":"greens","meal":5,"served":100000,"portions":[[{"layer":5,"column":3},{"firm":3042,"soft":5211,"compost":198}],[{"layer":5,"column":4},{"firm":5654,"soft":9592,"compost":3249}],[{"layer":5,"column":5},{"firm":8094,"soft":14557,"compost":4328}],[{"layer":5,"column":6},{"firm":5654,"soft":10879,"compost":2794}],[{"layer":5,"column":7},{"firm":3084,"soft":6451,"compost":558}],[{"layer":6,"column":3},{"firm":0,"soft":0,"compost":352}],[{"layer":6,"column":4},{"firm":0,"soft":0,"compost":232}]],"worm":153,"gas":4522,"water":11396,"harvested_food":0,"harvested_compost":0,"harvested_worm":0},{"kind":"paper","meal":6,"served":48000,"portions":[[{"layer":6,"column":0},{"firm":5300,"soft":688,"compost":0}],[{"layer":6,"column":1},{"firm":5266,"soft":719,"compost":1}],[{"layer":6,"column":2},{"firm":5266,"soft":719,"compost":1}],[{"layer":6,"column":3},{"firm":5266,"soft":719,"compost":1}],[{"layer":6,"column":4},{"firm":5283,"soft":704,"compost":1}],[{"layer":6,"column":5},{"firm":5294,"soft":694,"compost":0}],[{"layer":6,"column":6},{"firm":5310,"soft":680,"compost":0}],[{"layer":6,"column":7},{"firm":5310,"soft":680,"compost":0}]],"worm":0,"gas":87,"water":11,"harvested_food":0,"harvested_compost":0,"harvested_worm":0},{"kind":"peelings","meal":6,"served":350000,"portions":[[{"layer":6,"column":0},{"firm":31806,"soft":6976,"compost":15}],[{"layer":6,"column":1},{"firm":63014,"soft":14482,"compost":41}],[{"layer":6,"column":2},{"firm":94526,"soft":21274,"compost":294}],[{"layer":6,"column":3},{"firm":63014,"soft":14482,"compost":41}],[{"layer":6,"column":4},{"firm":31672,"soft":7094,"compost":16}]],"worm":3,"gas":519,"water":731,"harvested_food":0,"harvested_compost":0,"harvested_worm":0},{"kind":"greens","meal":6,"served":150000,"portions":[[{"layer":6,"column":0},{"firm":12120,"soft":4477,"compost":9}],[{"layer":6,"column":1},{"firm":23851,"soft":9297,"compost":26}],[{"layer":6,"column":2},{"firm":35779,"soft":13946,"compost":40}],[{"layer":6,"column":3},{"firm":23851,"soft":9297,"compost":26}],[{"layer":6,"column":4},{"firm":12029,"soft":4556,"compost":10}]],"worm":0,"gas":203,"water":483,"harvested_food":0,"harvested_compost":0,"harvested_worm":0},{"kind":"bread","meal":6,"served":50000,"portions":[[{"layer":6,"column":0},{"firm":4307,"soft":1228,"compost":2}],[{"layer":6,"column":1},{"firm":8509,"soft":2551,"compost":7}],[{"layer":6,"column":2},{"firm":12764,"soft":3828,"compost":242}],[{"layer":6,"column":3},{"firm":8509,"soft":2110,"compost":6}],[{"layer":6,"column":4},{"firm":4280,"soft":1252,"compost":2}]],"worm":3,"gas":264,"water":136,"harvested_food":0,"harvested_compost":0,"harvested_worm":0},{"kind":"coffee","meal":6,"served":50000,"portions":[[{"layer":6,"column":0},{"firm":4410,"soft":1127,"compost":1}],[{"layer":6,"column":1},{"firm":8719,"soft":2345,"compost":6}],[{"layer":6,"column":2},{"firm":13081,"soft":3517,"compost":9}],[{"layer":6,"column":3},{"firm":8719,"soft":2345,"compost":6}],[{"layer":6,"column":4},{"firm":4386,"soft":1147,"compost":2}]],"worm":0,"gas":102,"water":78,"harvested_food":0,"harvested_compost":0,"harvested_worm":0}],"residents":[{"id":2,"spot":{"layer":4,"column":1},"mass":597,"stage":"worm"},{"id":3,"spot":{"layer":4,"column":2},"mass":597,"stage":"worm"},{"id":4,"spot":{"layer":5,"column":4},"mass":597,"stage":"worm"},{"id":5,"spot":{"layer":4,"column":3},"mass":597,"stage":"worm"},{"id":6,"spot":{"layer":5,"column":5},"mass":597,"stage":"worm"},{"id":7,"spot":{"layer":6,"column":3},"mass":597,"stage":"worm"},{"id":8,"spot":{"layer":6,"column":2},"mass":597,"stage":"worm"},{"id":9,"spot":{"layer":5,"column":4},"mass":597,"stage":"worm"},{"id":10,"spot":{"layer":5,"column":4},"mass":597,"stage":"worm"},{"id":11,"spot":{"layer":4,"column":3},"mass":597,"stage":"worm"},{"id":13,"spot":{"layer":5,"column":6},"mass":597,"stage":"worm"},{"id":14,"spot":{"layer":5,"column":5},"mass":593,"stage":"worm"},{"id":17,"spot":{"layer":4,"column":3},"mass":597,"stage":"worm"},{"id":18,"spot":{"layer":6,"column":3},"mass":597,"stage":"worm"},{"id":19,"spot":{"layer":5,"column":3},"mass":597,"stage":"worm"},{"id":20,"spot":{"layer":4,"column":1},"mass":597,"stage":"worm"},{"id":22,"spot":{"layer":5,"column":6},"mass":597,"stage":"worm"},{"id":23,"spot":{"layer":6,"column":4},"mass":597,"stage":"worm"},{"id":24,"spot":{"layer":4,"column":0},"mass":597,"stage":"worm"},{"id":25,"spot":{"layer":5,"column":3},"mass":597,"stage":"worm"},{"id":28,"spot":{"layer":5,"column":7},"mass":597,"stage":"worm"},{"id":29,"spot":{"layer":5,"column":6},"mass":597,"stage":"worm"},{"id":30,"spot":{"layer":5,"column":4},"mass":597,"stage":"worm"},{"id":33,"spot":{"layer":5,"column":5},"mass":597,"stage":"worm"},{"id":36,"spot":{"layer":5,"column":3},"mass":597,"stage":"worm"},{"id":37,"spot":{"layer":4,"column":0},"mass":556,"stage":"worm"},{"id":39,"spot":{"layer":5,"column":5},"mass":597,"stage":"worm"},{"id":40,"spot":{"layer":6,"column":3},"mass":597,"stage":"worm"},{"id":41,"spot":{"layer":4,"column":3},"mass":597,"stage":"worm"},{"id":42,"spot":{"layer":5,"column":5},"mass":597,"stage":"worm"},{"id":43,"spot":{"layer":5,"column":6},"mass":597,"stage":"worm"},{"id":44,"spot":{"layer":5,"column":5},"mass":595,"stage":"worm"},{"id":45,"spot":{"layer":5,"column":4},"mass":597,"stage":"worm"},{"id":46,"spot":{"layer":4,"column":1},"mass":597,"stage":"worm"},{"id":47,"spot":{"layer":4,"column":3},"mass":597,"stage":"worm"},{"id":69,"spot":{"layer":4,"column":2},"mass":20,"stage":{"cocoon":155}},{"id":70,"spot":{"layer":4,"column":1},"mass":20,"stage":{"cocoon":161}},{"id":71,"spot":{"layer":5,"column":5},"mass":20,"stage":{"cocoon":166}}],"jars":[{"day":29,"worms":18,"cocoons":16,"unfinished":132211,"shares":[{"meal":0,"compost":183393},{"meal":1,"compost":130959},{"meal":2,"compost":199667},{"meal":3,"compost":266618},{"meal":4,"compost":4792}]}],"next_id":72}
