// Checks that a scene is still a sound tree after some of its nodes have changed.
import ./builtins
import ./names { Name }
import ./nodes { Node }
import ./properties
import ./refusal { Refusal }
import ./scene { Scene }

// Whether following the parents from any of these names only ever leads to another of them. A cycle
// is such a set, and a tree has none but the empty one.
spec fn is_trap(scene: Scene, names: Set<Name>) -> Bool {
  every name in names { scene.parent_of(name) is some(parent) and names.has(parent) }
}

// Whether the parents of this name come to an end.
spec fn is_rooted(scene: Scene, name: Name) -> Bool {
  every names: Set<Name> {
    if is_trap(scene, names) { not names.has(name) }
  }
}

// Whether this node is an object if it has children, and a prop if it has instances.
spec fn serves_its_dependents(scene: Scene, name: Name) -> Bool {
  every other: Name {
    (if scene.parent_of(other) == name { scene.has_object(name) })
      and if scene.prop_of(other) == name { scene.has_prop(name) }
  }
}

// No object is its own ancestor, and no parent or prop is missing.
pub spec fn is_sound(scene: Scene) -> Bool {
  every name: Name { is_rooted(scene, name) and scene.has_links_of(name) }
}

pub spec fn is_checked(scene: Scene, name: Name) -> Bool {
  is_rooted(scene, name) and scene.has_links_of(name) and serves_its_dependents(scene, name)
}

pub spec fn has_same_links(a: Scene, b: Scene, name: Name) -> Bool {
  a.has(name) == b.has(name)
    and a.has_object(name) == b.has_object(name)
    and a.parent_of(name) == b.parent_of(name)
    and a.prop_of(name) == b.prop_of(name)
}

// A new cycle would have to pass through a node that has changed, and a newly broken link would
// have one at either end.
pub proof fn stays_sound(before: Scene, after: Scene) {
  require every name: Name {
    has_same_links(before, after, name) or is_checked(after, name)
  }

  claim if is_sound(before) { is_sound(after) }
}

// `changed` has to include every node that differs from a scene that was sound.
pub fn check(scene: Scene, changed: [Name]) {
  claim if succeeds {
    every name in changed { is_checked(scene, name) }
  }

  claim if fails Refusal(refusal) { refusal.reason is not :conflict }

  var rooted = Set<Name>()
  for name in changed {
    node = scene.node(name)
    if node is some(found) { check_node(scene, name, found) }
    check_dependents(scene, name, node)
    check_ancestors(scene, name, edit rooted)
  }
}

fn check_node(scene: Scene, name: Name, node: Node) {
  claim if succeeds {
    (if node.placement?.parent is some(parent) { scene.has_object(parent) })
      and if node.prop is some(prop) { scene.has_prop(prop) }
  }

  if node.parent() is some(parent) and not is_object(scene.node(parent)) {
    fail Refusal(:missing, "there's no object {parent} to be the parent of {name}")
  }

  if node.prop is some(prop) and not is_prop(scene.node(prop)) {
    fail Refusal(:missing, "there's no prop {prop} for {name} to be an instance of")
  }

  properties.check_quota(name, node.properties)
  builtins.check(node.properties)
}

fn check_dependents(scene: Scene, name: Name, node: Node?) {
  proved require scene.shows(name, node)
  claim if succeeds { serves_its_dependents(scene, name) }

  if not is_object(node) and scene.children(name).first() is some(child) {
    fail Refusal(:in_use, "{name} is the parent of {child}")
  }

  if not is_prop(node) and scene.instances(name).first() is some(instance) {
    fail Refusal(:in_use, "{instance} is an instance of {name}")
  }
}

fn is_object(node: Node?) -> Bool { node is some(found) and found.is_object() }
fn is_prop(node: Node?) -> Bool { node is some(found) and not found.is_object() }

// Follows the parents from `start`. `rooted` has the names whose parents are known to come to an
// end, so that no chain is followed twice.
fn check_ancestors(scene: Scene, start: Name, edit rooted: Set<Name>) {
  proved require every known in rooted { is_rooted(scene, known) }
  claim every known in rooted { is_rooted(scene, known) }
  claim if succeeds { is_rooted(scene, start) }

  var chain = Set<Name>(), next: Name? = start
  while next is some(name) and not rooted.has(name) {
    invariant next == start or chain.has(start)
    invariant every names: Set<Name> {
      if is_trap(scene, names) {
        every link in chain {
          if names.has(link) { next is some(later) and names.has(later) }
        }
      }
    }

    if not chain.add(name) { fail Refusal(:cycle, "{name} would be its own ancestor") }
    next = scene.parent(name)
  }

  rooted.add_all(chain)
}
