{"first_week":2984,"houses":[
{"id":1,"name":"14 Alder Street","away":[{"from":501512,"to":501546}]},
{"id":14,"name":"8 Birch Lane","away":[{"from":501488,"to":501540}]},
{"id":26,"name":"230 Cedar Court","away":[]}
],"layers":[
{"id":2,"house":1,"zone":"attic","material":"air_sealing","crew":"sealers","work":{"start":119360,"labor":6},"inspection":{"start":119368,"labor":2}},
{"id":3,"house":1,"zone":"attic","material":"baffles","crew":"sealers","work":{"start":119370,"labor":4}},
{"id":4,"house":1,"zone":"attic","material":"loose_fill","crew":"insulators","work":{"start":119377,"labor":5}},
{"id":5,"house":1,"zone":"wall","material":"air_sealing","crew":"sealers","work":{"start":119374,"labor":4}},
{"id":6,"house":1,"zone":"wall","material":"cellulose","crew":"insulators","work":{"start":119384,"labor":6},"inspection":{"start":119404,"labor":2}},
{"id":7,"house":1,"zone":"wall","material":"wallboard","crew":"finishers","work":{"start":119394,"labor":8}},
{"id":8,"house":1,"zone":"wall","material":"compound","crew":"finishers","work":{"start":119416,"labor":4}},
{"id":9,"house":1,"zone":"wall","material":"paint","crew":"finishers","work":{"start":119432,"labor":4}},
{"id":10,"house":1,"zone":"crawl","material":"borate","crew":"sealers","work":{"start":119380,"labor":4}},
{"id":11,"house":1,"zone":"crawl","material":"membrane","crew":"sealers","work":{"start":119392,"labor":4}},
{"id":12,"house":1,"zone":"crawl","material":"foam","crew":"insulators","work":{"start":119408,"labor":4},"inspection":{"start":119420,"labor":2}},
{"id":13,"house":1,"zone":"crawl","material":"fire_coat","crew":"finishers","work":{"start":119426,"labor":4}},
{"id":15,"house":14,"zone":"attic","material":"air_sealing","crew":"sealers","work":{"start":119384,"labor":6},"inspection":{"start":119394,"labor":2}},
{"id":16,"house":14,"zone":"attic","material":"baffles","crew":"sealers","work":{"start":119396,"labor":4}},
{"id":17,"house":14,"zone":"attic","material":"loose_fill","crew":"insulators","work":{"start":119416,"labor":6}},
{"id":18,"house":14,"zone":"wall","material":"batts","crew":"insulators","work":{"start":119360,"labor":8}},
{"id":19,"house":14,"zone":"wall","material":"membrane","crew":"insulators","work":{"start":119368,"labor":4},"inspection":{"start":119378,"labor":2}},
{"id":20,"house":14,"zone":"wall","material":"wallboard","crew":"finishers","work":{"start":119380,"labor":8}},
{"id":21,"house":14,"zone":"wall","material":"compound","crew":"finishers","work":{"start":119388,"labor":4}},
{"id":22,"house":14,"zone":"wall","material":"paint","crew":"finishers","work":{"start":119420,"labor":4}},
{"id":23,"house":14,"zone":"crawl","material":"membrane","crew":"sealers","work":{"start":119366,"labor":4}},
{"id":24,"house":14,"zone":"crawl","material":"foam","crew":"insulators","work":{"start":119392,"labor":4},"inspection":{"start":119416,"labor":2}},
{"id":25,"house":14,"zone":"crawl","material":"fire_coat","crew":"finishers","work":{"start":119436,"labor":4}},
{"id":27,"house":26,"zone":"attic","material":"air_sealing","crew":"sealers","work":{"start":119400,"labor":4},"inspection":{"start":119409,"labor":2}},
{"id":28,"house":26,"zone":"attic","material":"baffles","crew":"sealers","work":{"start":119412,"labor":4}},
{"id":29,"house":26,"zone":"attic","material":"loose_fill","crew":"sealers","work":{"start":119420,"labor":5}},
{"id":30,"house":26,"zone":"wall","material":"air_sealing","crew":"sealers","work":{"start":119404,"labor":4}},
{"id":31,"house":26,"zone":"wall","material":"batts","crew":"insulators","work":{"start":119424,"labor":6},"inspection":{"start":119432,"labor":2}},
{"id":32,"house":26,"zone":"wall","material":"wallboard","crew":"insulators","work":{"start":119434,"labor":6}},
{"id":33,"house":26,"zone":"crawl","material":"borate","crew":"sealers","work":{"start":119416,"labor":4}},
{"id":34,"house":26,"zone":"crawl","material":"membrane","crew":"sealers","work":{"start":119428,"labor":4}},
{"id":35,"house":26,"zone":"crawl","material":"batts","crew":"sealers","work":{"start":119432,"labor":5}}
],"waits":{"changed":[]},"next_id":36}
