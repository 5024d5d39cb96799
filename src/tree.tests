import ./layers { LayerId, Layers }
import ./nodes { Override, Patch, Placement }
import ./poses
import ./stage { Stage }

fn object(parent: Name?, prop: Name? = none) -> Node {
  Node { placement: Placement { parent, pose: poses.identity }, prop, properties: Map() }
}

fn bare_prop() -> Node { Node { placement: none, prop: none, properties: Map() } }

fn moved_to(parent: Name?) -> Override {
  :changed(Patch { placement: Placement { parent, pose: poses.identity } })
}

// Checks a layer over a stage on which a cup, which is a mug, is on a tray on a table.
fn outcome(overrides: [(Name, Override)]) -> Text {
  var stage = Stage(), layers = Layers()
  stage.add_revision([
    ("mug", bare_prop()),
    ("table", object(none)),
    ("tray", object("table")),
    ("cup", object("tray", prop: "mug")),
  ])
  for (name, override) in overrides { layers.put(LayerId(1), name, override) }

  scene = Scene { stage, revision: 1, layers, layer: LayerId(1) }
  check(scene, overrides.map(((name, _)) => name)) catch e { return e.reason.name }
  "ok"
}

expect outcome([("cup", moved_to("table"))]) == "ok"
expect outcome([("table", moved_to("cup")), ("cup", moved_to(none))]) == "ok"
expect outcome([("table", moved_to("table"))]) == "cycle"
expect outcome([("table", moved_to("cup"))]) == "cycle"
expect outcome([("x", :added(object("cup"))), ("table", moved_to("tray"))]) == "cycle"
expect outcome([("x", :added(object("y"))), ("y", :added(object("x")))]) == "cycle"

expect outcome([("cup", moved_to("nowhere"))]) == "missing"
expect outcome([("cup", moved_to("mug"))]) == "missing"
expect outcome([("x", :added(object(none, prop: "table")))]) == "missing"

expect outcome([("tray", :removed)]) == "in_use"
expect outcome([("mug", :removed)]) == "in_use"
expect outcome([("tray", :added(bare_prop()))]) == "in_use"
expect outcome([("mug", :added(object(none)))]) == "in_use"
expect outcome([("tray", :removed), ("cup", moved_to("table"))]) == "ok"
expect outcome([("mug", :removed), ("cup", :removed)]) == "ok"
