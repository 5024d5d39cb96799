{"op":"visible","take":"of-the-stage","camera":"cam"}
{"ok":true,"revision":1,"items":[{"name":"clock","kind":"object","parent":"wall","local":{"position":[0,0,0],"rotation":[0,0,0,1]},"world":{"position":[0,0,-10],"rotation":[0,0,0,1]},"properties":{"bounds":[-1,-1,-1,1,1,1]}},{"name":"door","kind":"object","prop":"flat","local":{"position":[3,0,-10],"rotation":[0,0,0,1]},"world":{"position":[3,0,-10],"rotation":[0,0,0,1]},"properties":{"bounds":[-1,-1,-1,1,1,1],"hidden":"yes"}},{"name":"knob","kind":"object","parent":"door","local":{"position":[0,0,0],"rotation":[0,0,0,1]},"world":{"position":[3,0,-10],"rotation":[0,0,0,1]},"properties":{"bounds":[-1,-1,-1,1,1,1]}},{"name":"panel","kind":"object","prop":"flat","local":{"position":[-3,0,-10],"rotation":[0,0,0,1]},"world":{"position":[-3,0,-10],"rotation":[0,0,0,1]},"properties":{"bounds":[-1,-1,-1,1,1,1],"hidden":true}}],"next":null}
{"op":"list","take":"of-the-stage"}
{"ok":true,"revision":1,"items":[{"name":"cam","kind":"object","local":{"position":[0,0,0],"rotation":[0,0,0,1]},"world":{"position":[0,0,0],"rotation":[0,0,0,1]},"properties":{"lens":[90,1,1,100]}},{"name":"clock","kind":"object","parent":"wall","local":{"position":[0,0,0],"rotation":[0,0,0,1]},"world":{"position":[0,0,-10],"rotation":[0,0,0,1]},"properties":{"bounds":[-1,-1,-1,1,1,1]}},{"name":"door","kind":"object","prop":"flat","local":{"position":[3,0,-10],"rotation":[0,0,0,1]},"world":{"position":[3,0,-10],"rotation":[0,0,0,1]},"properties":{"bounds":[-1,-1,-1,1,1,1],"hidden":"yes"}},{"name":"flat","kind":"prop","properties":{"bounds":[-1,-1,-1,1,1,1],"hidden":true}},{"name":"knob","kind":"object","parent":"door","local":{"position":[0,0,0],"rotation":[0,0,0,1]},"world":{"position":[3,0,-10],"rotation":[0,0,0,1]},"properties":{"bounds":[-1,-1,-1,1,1,1]}},{"name":"panel","kind":"object","prop":"flat","local":{"position":[-3,0,-10],"rotation":[0,0,0,1]},"world":{"position":[-3,0,-10],"rotation":[0,0,0,1]},"properties":{"bounds":[-1,-1,-1,1,1,1],"hidden":true}},{"name":"wall","kind":"object","local":{"position":[0,0,-10],"rotation":[0,0,0,1]},"world":{"position":[0,0,-10],"rotation":[0,0,0,1]},"properties":{"hidden":true}}],"next":null}
{"op":"visible","take":"of-a-session","camera":"cam"}
{"ok":true,"revision":1,"items":[{"name":"clock","kind":"object","parent":"wall","local":{"position":[0,0,0],"rotation":[0,0,0,1]},"world":{"position":[0,0,-10],"rotation":[0,0,0,1]},"properties":{"bounds":[-1,-1,-1,1,1,1]}},{"name":"door","kind":"object","prop":"flat","local":{"position":[3,0,-10],"rotation":[0,0,0,1]},"world":{"position":[3,0,-10],"rotation":[0,0,0,1]},"properties":{"bounds":[-1,-1,-1,1,1,1],"hidden":"yes"}},{"name":"knob","kind":"object","parent":"door","local":{"position":[0,0,0],"rotation":[0,0,0,1]},"world":{"position":[3,0,-10],"rotation":[0,0,0,1]},"properties":{"bounds":[-1,-1,-1,1,1,1],"hidden":1}},{"name":"panel","kind":"object","prop":"flat","local":{"position":[-3,0,-10],"rotation":[0,0,0,1]},"world":{"position":[-3,0,-10],"rotation":[0,0,0,1]},"properties":{"bounds":[-1,-1,-1,1,1,1],"hidden":true}},{"name":"rug","kind":"object","local":{"position":[0,-2,-10],"rotation":[0,0,0,1]},"world":{"position":[0,-2,-10],"rotation":[0,0,0,1]},"properties":{"bounds":[-1,-1,-1,1,1,1],"hidden":[1]}}],"next":null}
{"op":"list","take":"of-a-session"}
{"ok":true,"revision":1,"items":[{"name":"cam","kind":"object","local":{"position":[0,0,0],"rotation":[0,0,0,1]},"world":{"position":[0,0,0],"rotation":[0,0,0,1]},"properties":{"lens":[90,1,1,100]}},{"name":"clock","kind":"object","parent":"wall","local":{"position":[0,0,0],"rotation":[0,0,0,1]},"world":{"position":[0,0,-10],"rotation":[0,0,0,1]},"properties":{"bounds":[-1,-1,-1,1,1,1]}},{"name":"door","kind":"object","prop":"flat","local":{"position":[3,0,-10],"rotation":[0,0,0,1]},"world":{"position":[3,0,-10],"rotation":[0,0,0,1]},"properties":{"bounds":[-1,-1,-1,1,1,1],"hidden":"yes"}},{"name":"flat","kind":"prop","properties":{"bounds":[-1,-1,-1,1,1,1],"hidden":true}},{"name":"knob","kind":"object","parent":"door","local":{"position":[0,0,0],"rotation":[0,0,0,1]},"world":{"position":[3,0,-10],"rotation":[0,0,0,1]},"properties":{"bounds":[-1,-1,-1,1,1,1],"hidden":1}},{"name":"panel","kind":"object","prop":"flat","local":{"position":[-3,0,-10],"rotation":[0,0,0,1]},"world":{"position":[-3,0,-10],"rotation":[0,0,0,1]},"properties":{"bounds":[-1,-1,-1,1,1,1],"hidden":true}},{"name":"rug","kind":"object","local":{"position":[0,-2,-10],"rotation":[0,0,0,1]},"world":{"position":[0,-2,-10],"rotation":[0,0,0,1]},"properties":{"bounds":[-1,-1,-1,1,1,1],"hidden":[1]}},{"name":"wall","kind":"object","local":{"position":[0,0,-10],"rotation":[0,0,0,1]},"world":{"position":[0,0,-10],"rotation":[0,0,0,1]},"properties":{"hidden":true}}],"next":null}
