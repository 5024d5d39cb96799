import json
import ./nodes { Placement }
import ./poses

fn child_of(parent: Name) -> Node {
  Node { placement: Placement { parent, pose: poses.identity }, prop: none, properties: Map() }
}

test "each revision keeps the nodes that it had" {
  var stage = Stage()
  stage.add_revision([("cup", child_of("table"))])
  stage.add_revision([("cup-2", child_of("floor"))])
  stage.add_revision([("cup", child_of("shelf"))])
  stage.add_revision([("cup", none)])

  parents = [0, 1, 2, 3, 4].map(revision => stage.node("cup", revision)?.parent())
  expect json.encode(parents) == `[null,"table","table","shelf",null]`
  expect stage.node("cu", 4) is none and stage.node("cup-3", 4) is none
  expect stage.possible_children("table") == ["cup"]
  expect stage.revisions_from("cup", 1) == [1, 3, 4] and stage.revisions_from("cup-2", 3) == [3]
}

test "history can be added to, but not edited" {
  var before = Stage()
  before.add_revision([("cup", child_of("table"))])

  var after = copy before
  match each("add", "edit", "remove", "backdate", "rewind") {
    "add" => {
      after.add_revision([("cup", none)])
      expect after.keeps_history_of(before)
      return
    }
    "edit" => after.versions.put(("cup", 1), Version { node: none })
    "remove" => after.versions.remove(("cup", 1))
    "backdate" => after.versions.put(("jug", 1), Version { node: child_of("table") })
    else => after.latest = 0
  }

  expect not after.keeps_history_of(before)
}
