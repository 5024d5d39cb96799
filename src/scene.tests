import ./nodes { Patch, Placement }
import ./properties { Changes }
import ./worlds { Worlds }

const my_layer = LayerId(1)

fn colored(color: Str, is_set: Bool) -> Properties {
  if is_set { Map.of_pairs([("color", :text(color))]) } else { Map() }
}

fn recolor(color: Str) -> Override {
  :changed(Patch { properties: Map.of_pairs([("color", some(:text(color)))]) })
}

fn under(parent: Name?, x: F64) -> Placement {
  Placement { parent, pose: Pose([x, 0.0, 0.0], poses.unturned) }
}

fn object(placement: Placement) -> Node { Node { placement, prop: none, properties: Map() } }

test "a property comes from the strongest of the four places that can set it" {
  strongest_first = ["layer's object", "stage's object", "layer's prop", "stage's prop"]
  is_set = [each(true, false), each(true, false), each(true, false), each(true, false)]

  var stage = Stage(), layers = Layers()
  stage.add_revision([
    (
      "seat",
      Node {
        ..object(under(none, 0.0)),
        prop: "chair",
        properties: colored(strongest_first[1], is_set[1]),
      },
    ),
    (
      "chair",
      Node { placement: none, prop: none, properties: colored(strongest_first[3], is_set[3]) },
    ),
  ])
  if is_set[0] { layers.put(my_layer, "seat", recolor(strongest_first[0])) }
  if is_set[2] { layers.put(my_layer, "chair", recolor(strongest_first[2])) }
  layers.put(LayerId(2), "seat", recolor("someone else's"))

  scene = Scene { stage, revision: 1, layers, layer: my_layer }
  expected = if is_set.find(true) is some(at) { colored(strongest_first[at], true) } else { Map() }
  expect scene.properties(scene.find("seat")) == expected
}

test "children and world positions follow the layer's placements" {
  var stage = Stage(), layers = Layers()
  stage.add_revision([
    ("table", object(under(none, 10.0))),
    ("shelf", object(under(none, 20.0))),
    ("tray", object(under("table", 2.0))),
    ("cup", object(under("tray", 0.5))),
  ])
  layers.put(my_layer, "tray", :changed(Patch { placement: under("shelf", 3.0) }))

  shared_scene = Scene { stage, revision: 1, layers, layer: none }
  var shared_worlds = Worlds(shared_scene)
  expect shared_worlds.pose("cup").position == [12.5, 0.0, 0.0]
  expect shared_scene.children("table") == ["tray"] and shared_scene.children("shelf") == []

  my_scene = Scene { stage, revision: 1, layers, layer: my_layer }
  var my_worlds = Worlds(my_scene)
  expect my_worlds.pose("tray").position == [23.0, 0.0, 0.0]
  expect my_worlds.pose("cup").position == [23.5, 0.0, 0.0]
  expect my_scene.children("table") == [] and my_scene.children("shelf") == ["tray"]
}
