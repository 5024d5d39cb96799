// Works out the overrides that give a session another scene's objects and props.
import ./edits { Edit }
import ./names { Name }
import ./nodes
import ./refusal { Refusal }
import ./scene { Scene }

// Without `names`, it covers both scenes whole.
pub fn plan(scene: Scene, from: Scene, names: List<Name>?) -> List<Edit> {
  covered(scene, from, names).keys().filter_map(name => restore_node(scene, from, name))
}

// Without `names`, this may also have some that neither scene does.
fn covered(scene: Scene, from: Scene, names: List<Name>?) -> Set<Name> {
  roots = names else return Set.of(scene.possible_names() + from.possible_names())
  for name in roots {
    if scene.node(name) is none and from.node(name) is none {
      fail Refusal(:missing, "neither scene has an object or prop {name}")
    }
  }

  scene.subtrees(roots).union(from.subtrees(roots))
}

// Returns none if the layer already has the right override, so a take can go on sharing it.
fn restore_node(scene: Scene, from: Scene, name: Name) -> Edit? {
  wanted = from.node(name)
  if wanted is none and scene.node(name) is none { return none }
  override = nodes.override_between(scene.beneath(name), wanted)
  if nodes.have_same_parts(override, scene.override(name)) { return none }
  Edit { name, override }
}
