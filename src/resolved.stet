// An object or a prop as a client sees it, with its world pose and the properties that it inherits.
import json { Json }
import ./names { Name }
import ./nodes { Node }
import ./poses { Pose }
import ./properties { Properties }
import ./scene { broken_link, child_is_carried, has_one_world, Scene }
import ./worlds { Worlds }

// A prop has just a name, a kind and properties.
pub data Resolved is Json {
  name: Name,
  kind: Kind,
  parent: Name?,
  prop: Name?,
  local: Pose?,
  world: Pose?,
  properties: Properties,  // In order of their names.
}

pub type Kind = object | prop

pub fn resolve(edit worlds: Worlds, name: Name, node: Node) -> Resolved {
  proved require worlds.scene.shows(name, node)
  claim resolves_to(worlds.scene, name, result) and identical(worlds.scene, (old worlds).scene)
  claim before broken_link() { not (old worlds).scene.has_all_links() }

  var world: Pose? = none
  if node.placement is some(placement) {
    above = worlds.pose(placement.parent)
    pose = above.carry(placement.pose)
    proof child_is_carried(worlds.scene, name, above, pose)
    world = pose
  }

  Resolved {
    name,
    kind: if node.is_object() { :object } else { :prop },
    parent: node.parent(),
    prop: node.prop,
    local: node.placement?.pose,
    world,
    properties: properties.sorted(worlds.scene.properties(node)),
  }
}

// ## Terms for claims

// Whether this is what a client should be told of that node.
pub spec fn resolves_to(scene: Scene, name: Name, item: Resolved) -> Bool {
  scene.has(name)
    and item.name == name
    and (item.kind is :object) == scene.has_object(name)
    and item.parent == scene.parent_of(name)
    and item.prop == scene.prop_of(name)
    and identical(item.local, scene.placement_of(name)?.pose)
    and (if item.world is some(world) {
      scene.has_object(name) and scene.is_at(name, world)
    } else {
      not scene.has_object(name)
    })
    and every key: Name {
      identical(item.properties.get(key), scene.strongest_value(name, key))
    }
}

// **Takes.** So a take, whose scene stays the same, is resolved to the same bits on every read.
pub proof fn same_scenes_resolve_alike(a: Scene, b: Scene, name: Name, x: Resolved, y: Resolved) {
  require a.is_same_as(b) or a.looks_like(b)
  require resolves_to(a, name, x), resolves_to(b, name, y)

  claim identical(x, Resolved { ..y, properties: x.properties })
  claim every key: Name { identical(x.properties.get(key), y.properties.get(key)) }

  if x.world is some(first) and y.world is some(second) { has_one_world(a, b, name, first, second) }
}
