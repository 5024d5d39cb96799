// Works out the overrides that give a session another scene's objects and props.
import ./edits { Edit }
import ./names { Name }
import ./nodes { Override }
import ./refusal { Refusal }
import ./scene { Scene }

// Without `names`, it covers both scenes whole.
pub fn plan(scene: Scene, from: Scene, names: List<Name>?) -> List<Edit> {
  claim if names is none { succeeds }
  claim if succeeds {
    every change in result {
      covers(scene, from, names, change.name)
        and is_just_enough(change.override, scene, from, change.name)
    }
  }

  claim if succeeds {
    every name: Name {
      if covers(scene, from, names, name) {
        is_just_enough(scene.override_of(name), scene, from, name)
          or any change in result { change.name == name }
      }
    }
  }

  covered(scene, from, names).keys().filter_map(name => restore_node(scene, from, name))
}

// Without `names`, this may also have some that neither scene does.
fn covered(scene: Scene, from: Scene, names: List<Name>?) -> Set<Name> {
  claim if names is none { succeeds }
  claim if succeeds {
    every name: Name {
      covers(scene, from, names, name) == (result.has(name) and (scene.has(name) or from.has(name)))
    }
  }

  roots = names else return Set.of(scene.possible_names() + from.possible_names())
  for name in roots {
    if scene.node(name) is none and from.node(name) is none {
      fail Refusal(:missing, "neither scene has an object or prop {name}")
    }
  }

  scene.subtrees(roots).union(from.subtrees(roots))
}

// Returns none if the layer already has the right override, so a take can go on sharing it.
fn restore_node(scene: Scene, from: Scene, name: Name) -> Edit? {
  claim if result is some(change) {
    change.name == name
      and (scene.has(name) or from.has(name))
      and is_just_enough(change.override, scene, from, name)
  } else {
    not (scene.has(name) or from.has(name))
      or is_just_enough(scene.override_of(name), scene, from, name)
  }

  wanted = from.node(name)
  if wanted is none and scene.node(name) is none { return none }
  override = nodes.override_between(scene.beneath(name), wanted)
  if nodes.is_same_override_in_any_order(override, scene.override(name)) { return none }
  Edit { name, override }
}

// ## Terms for claims

pub spec fn covers(scene: Scene, from: Scene, names: List<Name>?, name: Name) -> Bool {
  (scene.has(name) or from.has(name))
    and if names is some(roots) { scene.is_within(roots, name) or from.is_within(roots, name) }
}

// Whether this override turns the node of `scene`'s revision into that of `from`, and touches no
// part that's the same in both.
pub spec fn is_just_enough(override: Override?, scene: Scene, from: Scene, name: Name) -> Bool {
  base = scene.without_layer()
  match override {
    none => base.has_node_like(from, name)
    some(:removed) => base.has(name) and not from.has(name)
    some(:added(node)) => from.shows(name, node) and not base.has_kind_and_prop_like(from, name)
    some(:changed(patch)) => base.has_kind_and_prop_like(from, name)
      and not base.has_node_like(from, name)
      and (patch.placement is none) == identical(base.placement_of(name), from.placement_of(name))
      and (patch.placement is none or identical(patch.placement, from.placement_of(name)))
      and every key: Name {
        patch.properties.has(key) != identical(base.own_value(name, key), from.own_value(name, key))
          and if patch.properties.has(key) {
            identical(patch.properties[key], from.own_value(name, key))
          }
      }
  }
}

pub proof fn is_enough(before: Scene, after: Scene, from: Scene) {
  require identical(after.stage, before.stage), after.revision == before.revision

  claim every name: Name {
    if is_just_enough(after.override_of(name), before, from, name) {
      after.has_node_like(from, name)
    }
  }
}
