{"op":"layer","session":"s"}
{"ok":true,"revision":1,"items":[{"name":"askew","override":{"added":{"placement":{"pose":{"position":[5,0,-90],"rotation":[5e-324,0,0,1]}},"prop":"mug","properties":{}}}},{"name":"cup","override":{"changed":{"placement":{"parent":"shelf","pose":{"position":[-2.566666666666667,-0.6666666666666669,1.666666666666667],"rotation":[0.18257418583505539,0.36514837167011077,0.5477225575051662,0.7302967433402215]}},"properties":{"color":"red"}}}},{"name":"jug","override":"removed"},{"name":"lamp","override":{"added":{"placement":{"pose":{"position":[0,0,-20],"rotation":[0,0,0,1]}},"prop":"mug","properties":{"watts":100}}}}],"next":null}
{"op":"list","session":"s"}
{"ok":true,"revision":1,"items":[{"name":"askew","kind":"object","prop":"mug","local":{"position":[5,0,-90],"rotation":[5e-324,0,0,1]},"world":{"position":[5,0,-90],"rotation":[5e-324,0,0,1]},"properties":{"bounds":[-1,-1,-1,1,1,1],"color":"white"}},{"name":"cup","kind":"object","parent":"shelf","prop":"mug","local":{"position":[-2.566666666666667,-0.6666666666666669,1.666666666666667],"rotation":[0.18257418583505539,0.36514837167011077,0.5477225575051662,0.7302967433402215]},"world":{"position":[-0.5666666666666669,0.33333333333333315,-2.333333333333333],"rotation":[0.18257418583505539,0.36514837167011077,0.5477225575051662,0.7302967433402215]},"properties":{"bounds":[-1,-1,-1,1,1,1],"color":"red"}},{"name":"lamp","kind":"object","prop":"mug","local":{"position":[0,0,-20],"rotation":[0,0,0,1]},"world":{"position":[0,0,-20],"rotation":[0,0,0,1]},"properties":{"bounds":[-1,-1,-1,1,1,1],"color":"white","watts":100}},{"name":"mug","kind":"prop","properties":{"bounds":[-1,-1,-1,1,1,1],"color":"white"}},{"name":"shelf","kind":"object","local":{"position":[2,1,-4],"rotation":[0,0,0,1]},"world":{"position":[2,1,-4],"rotation":[0,0,0,1]},"properties":{}},{"name":"table","kind":"object","local":{"position":[0.1,0,-3],"rotation":[0.18257418583505536,0.3651483716701107,0.5477225575051661,0.7302967433402214]},"world":{"position":[0.1,0,-3],"rotation":[0.18257418583505539,0.36514837167011077,0.5477225575051662,0.7302967433402215]},"properties":{}}],"next":null}
{"op":"takes"}
{"ok":true,"revision":1,"items":[{"name":"again","revision":1,"artist":"artist0","recorded_at":"2027-01-07T18:53:29.307Z"},{"name":"first","revision":1,"artist":"artist0","recorded_at":"2027-01-07T18:53:29.306Z"},{"name":"second","revision":1,"artist":"artist0","recorded_at":"2027-01-07T18:53:29.306Z"},{"name":"stage","revision":1,"artist":"artist0","recorded_at":"2027-01-07T18:53:29.304Z"}],"next":null}
{"op":"list","take":"stage"}
{"ok":true,"revision":1,"items":[{"name":"cup","kind":"object","parent":"table","prop":"mug","local":{"position":[0,1,0],"rotation":[0,0,0,1]},"world":{"position":[-0.5666666666666668,0.33333333333333315,-2.333333333333333],"rotation":[0.18257418583505539,0.36514837167011077,0.5477225575051662,0.7302967433402215]},"properties":{"bounds":[-1,-1,-1,1,1,1],"color":"white"}},{"name":"jug","kind":"object","prop":"mug","local":{"position":[0,0,0],"rotation":[0,0,0,1]},"world":{"position":[0,0,0],"rotation":[0,0,0,1]},"properties":{"bounds":[-1,-1,-1,1,1,1],"color":"white"}},{"name":"mug","kind":"prop","properties":{"bounds":[-1,-1,-1,1,1,1],"color":"white"}},{"name":"shelf","kind":"object","local":{"position":[2,1,-4],"rotation":[0,0,0,1]},"world":{"position":[2,1,-4],"rotation":[0,0,0,1]},"properties":{}},{"name":"table","kind":"object","local":{"position":[0.1,0,-3],"rotation":[0.18257418583505536,0.3651483716701107,0.5477225575051661,0.7302967433402214]},"world":{"position":[0.1,0,-3],"rotation":[0.18257418583505539,0.36514837167011077,0.5477225575051662,0.7302967433402215]},"properties":{}}],"next":null}
{"op":"visible","take":"stage","camera":{"position":[0,0,0],"lens":[20,1,1,100]}}
{"ok":true,"revision":1,"items":[{"name":"cup","kind":"object","parent":"table","prop":"mug","local":{"position":[0,1,0],"rotation":[0,0,0,1]},"world":{"position":[-0.5666666666666668,0.33333333333333315,-2.333333333333333],"rotation":[0.18257418583505539,0.36514837167011077,0.5477225575051662,0.7302967433402215]},"properties":{"bounds":[-1,-1,-1,1,1,1],"color":"white"}},{"name":"jug","kind":"object","prop":"mug","local":{"position":[0,0,0],"rotation":[0,0,0,1]},"world":{"position":[0,0,0],"rotation":[0,0,0,1]},"properties":{"bounds":[-1,-1,-1,1,1,1],"color":"white"}}],"next":null}
{"op":"list","take":"first"}
{"ok":true,"revision":1,"items":[{"name":"askew","kind":"object","prop":"mug","local":{"position":[5,0,-90],"rotation":[5e-324,0,0,1]},"world":{"position":[5,0,-90],"rotation":[5e-324,0,0,1]},"properties":{"bounds":[-1,-1,-1,1,1,1],"color":"white"}},{"name":"cup","kind":"object","parent":"shelf","prop":"mug","local":{"position":[-2.566666666666667,-0.6666666666666669,1.666666666666667],"rotation":[0.18257418583505539,0.36514837167011077,0.5477225575051662,0.7302967433402215]},"world":{"position":[-0.5666666666666669,0.33333333333333315,-2.333333333333333],"rotation":[0.18257418583505539,0.36514837167011077,0.5477225575051662,0.7302967433402215]},"properties":{"bounds":[-1,-1,-1,1,1,1],"color":"red"}},{"name":"lamp","kind":"object","prop":"mug","local":{"position":[0,0,-20],"rotation":[0,0,0,1]},"world":{"position":[0,0,-20],"rotation":[0,0,0,1]},"properties":{"bounds":[-1,-1,-1,1,1,1],"color":"white"}},{"name":"mug","kind":"prop","properties":{"bounds":[-1,-1,-1,1,1,1],"color":"white"}},{"name":"shelf","kind":"object","local":{"position":[2,1,-4],"rotation":[0,0,0,1]},"world":{"position":[2,1,-4],"rotation":[0,0,0,1]},"properties":{}},{"name":"table","kind":"object","local":{"position":[0.1,0,-3],"rotation":[0.18257418583505536,0.3651483716701107,0.5477225575051661,0.7302967433402214]},"world":{"position":[0.1,0,-3],"rotation":[0.18257418583505539,0.36514837167011077,0.5477225575051662,0.7302967433402215]},"properties":{}}],"next":null}
{"op":"visible","take":"first","camera":{"position":[0,0,0],"lens":[20,1,1,100]}}
{"ok":true,"revision":1,"items":[{"name":"cup","kind":"object","parent":"shelf","prop":"mug","local":{"position":[-2.566666666666667,-0.6666666666666669,1.666666666666667],"rotation":[0.18257418583505539,0.36514837167011077,0.5477225575051662,0.7302967433402215]},"world":{"position":[-0.5666666666666669,0.33333333333333315,-2.333333333333333],"rotation":[0.18257418583505539,0.36514837167011077,0.5477225575051662,0.7302967433402215]},"properties":{"bounds":[-1,-1,-1,1,1,1],"color":"red"}},{"name":"lamp","kind":"object","prop":"mug","local":{"position":[0,0,-20],"rotation":[0,0,0,1]},"world":{"position":[0,0,-20],"rotation":[0,0,0,1]},"properties":{"bounds":[-1,-1,-1,1,1,1],"color":"white"}}],"next":null}
{"op":"list","take":"second"}
{"ok":true,"revision":1,"items":[{"name":"askew","kind":"object","prop":"mug","local":{"position":[5,0,-90],"rotation":[5e-324,0,0,1]},"world":{"position":[5,0,-90],"rotation":[5e-324,0,0,1]},"properties":{"bounds":[-1,-1,-1,1,1,1],"color":"white"}},{"name":"cup","kind":"object","parent":"shelf","prop":"mug","local":{"position":[-2.566666666666667,-0.6666666666666669,1.666666666666667],"rotation":[0.18257418583505539,0.36514837167011077,0.5477225575051662,0.7302967433402215]},"world":{"position":[-0.5666666666666669,0.33333333333333315,-2.333333333333333],"rotation":[0.18257418583505539,0.36514837167011077,0.5477225575051662,0.7302967433402215]},"properties":{"bounds":[-1,-1,-1,1,1,1],"color":"red"}},{"name":"lamp","kind":"object","prop":"mug","local":{"position":[0,0,-20],"rotation":[0,0,0,1]},"world":{"position":[0,0,-20],"rotation":[0,0,0,1]},"properties":{"bounds":[-1,-1,-1,1,1,1],"color":"white","watts":60}},{"name":"mug","kind":"prop","properties":{"bounds":[-1,-1,-1,1,1,1],"color":"white"}},{"name":"shelf","kind":"object","local":{"position":[2,1,-4],"rotation":[0,0,0,1]},"world":{"position":[2,1,-4],"rotation":[0,0,0,1]},"properties":{}},{"name":"table","kind":"object","local":{"position":[0.1,0,-3],"rotation":[0.18257418583505536,0.3651483716701107,0.5477225575051661,0.7302967433402214]},"world":{"position":[0.1,0,-3],"rotation":[0.18257418583505539,0.36514837167011077,0.5477225575051662,0.7302967433402215]},"properties":{}}],"next":null}
{"op":"visible","take":"second","camera":{"position":[0,0,0],"lens":[20,1,1,100]}}
{"ok":true,"revision":1,"items":[{"name":"cup","kind":"object","parent":"shelf","prop":"mug","local":{"position":[-2.566666666666667,-0.6666666666666669,1.666666666666667],"rotation":[0.18257418583505539,0.36514837167011077,0.5477225575051662,0.7302967433402215]},"world":{"position":[-0.5666666666666669,0.33333333333333315,-2.333333333333333],"rotation":[0.18257418583505539,0.36514837167011077,0.5477225575051662,0.7302967433402215]},"properties":{"bounds":[-1,-1,-1,1,1,1],"color":"red"}},{"name":"lamp","kind":"object","prop":"mug","local":{"position":[0,0,-20],"rotation":[0,0,0,1]},"world":{"position":[0,0,-20],"rotation":[0,0,0,1]},"properties":{"bounds":[-1,-1,-1,1,1,1],"color":"white","watts":60}}],"next":null}
{"op":"list","take":"again"}
{"ok":true,"revision":1,"items":[{"name":"askew","kind":"object","prop":"mug","local":{"position":[5,0,-90],"rotation":[5e-324,0,0,1]},"world":{"position":[5,0,-90],"rotation":[5e-324,0,0,1]},"properties":{"bounds":[-1,-1,-1,1,1,1],"color":"white"}},{"name":"cup","kind":"object","parent":"shelf","prop":"mug","local":{"position":[-2.566666666666667,-0.6666666666666669,1.666666666666667],"rotation":[0.18257418583505539,0.36514837167011077,0.5477225575051662,0.7302967433402215]},"world":{"position":[-0.5666666666666669,0.33333333333333315,-2.333333333333333],"rotation":[0.18257418583505539,0.36514837167011077,0.5477225575051662,0.7302967433402215]},"properties":{"bounds":[-1,-1,-1,1,1,1],"color":"red"}},{"name":"lamp","kind":"object","prop":"mug","local":{"position":[0,0,-20],"rotation":[0,0,0,1]},"world":{"position":[0,0,-20],"rotation":[0,0,0,1]},"properties":{"bounds":[-1,-1,-1,1,1,1],"color":"white"}},{"name":"mug","kind":"prop","properties":{"bounds":[-1,-1,-1,1,1,1],"color":"white"}},{"name":"shelf","kind":"object","local":{"position":[2,1,-4],"rotation":[0,0,0,1]},"world":{"position":[2,1,-4],"rotation":[0,0,0,1]},"properties":{}},{"name":"table","kind":"object","local":{"position":[0.1,0,-3],"rotation":[0.18257418583505536,0.3651483716701107,0.5477225575051661,0.7302967433402214]},"world":{"position":[0.1,0,-3],"rotation":[0.18257418583505539,0.36514837167011077,0.5477225575051662,0.7302967433402215]},"properties":{}}],"next":null}
{"op":"visible","take":"again","camera":{"position":[0,0,0],"lens":[20,1,1,100]}}
{"ok":true,"revision":1,"items":[{"name":"cup","kind":"object","parent":"shelf","prop":"mug","local":{"position":[-2.566666666666667,-0.6666666666666669,1.666666666666667],"rotation":[0.18257418583505539,0.36514837167011077,0.5477225575051662,0.7302967433402215]},"world":{"position":[-0.5666666666666669,0.33333333333333315,-2.333333333333333],"rotation":[0.18257418583505539,0.36514837167011077,0.5477225575051662,0.7302967433402215]},"properties":{"bounds":[-1,-1,-1,1,1,1],"color":"red"}},{"name":"lamp","kind":"object","prop":"mug","local":{"position":[0,0,-20],"rotation":[0,0,0,1]},"world":{"position":[0,0,-20],"rotation":[0,0,0,1]},"properties":{"bounds":[-1,-1,-1,1,1,1],"color":"white"}}],"next":null}
