import ./properties { Value }

fn text(value: Str) -> Value { :text(value) }

fn chair() -> Node {
  Node {
    placement: Placement { parent: none, pose: poses.identity },
    prop: none,
    properties: Map.of_pairs([("color", text("red")), ("mesh", text("chair.usd"))]),
  }
}

fn change(key: Name, value: Value?) -> Patch { Patch { properties: Map.of_pairs([(key, value)]) } }

test "a patch sets and clears its own properties, and lets the others through" {
  blue = seen_through(:changed(change("color", text("blue"))), chair()) else panic("no chair")
  expect blue.properties == Map.of_pairs([("color", text("blue")), ("mesh", text("chair.usd"))])
  expect blue.placement == chair().placement

  bare = seen_through(:changed(change("color", none)), chair()) else panic("no chair")
  expect bare.properties.keys() == ["mesh"]
}

test "a patch doesn't bring back a node that's gone" {
  expect seen_through(:changed(change("color", text("blue"))), none) is none
  expect seen_through(amend(:removed, change("color", text("blue"))), chair()) is none
}

test "an amended override has the effect of both, in order" {
  moved = Patch { placement: Placement { parent: "table", pose: poses.identity } }
  patches = [change("color", text("blue")), change("color", none), change("new", text("x")), moved]
  first = patches[each(0..4)]
  second = patches[each(0..4)]
  earlier: Override = if each(true, false) { :changed(first) } else { :added(chair()) }
  expect seen_through(amend(earlier, second), chair())
    == seen_through(:changed(second), seen_through(earlier, chair()))
}
