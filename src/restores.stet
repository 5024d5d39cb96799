// Works out the overrides that give a session another scene's objects and props.
import ./edits { Edit }
import ./names { Name }
import ./nodes
import ./scene { Scene }

pub fn plan(scene: Scene, from: Scene) -> List<Edit> {
  covered = Set.of(scene.possible_names() + from.possible_names())
  covered.keys().filter_map(name => restore_node(scene, from, name))
}

// Returns none if the layer already has the right override, so a take can go on sharing it.
fn restore_node(scene: Scene, from: Scene, name: Name) -> Edit? {
  wanted = from.node(name)
  if wanted is none and scene.node(name) is none { return none }
  override = nodes.override_between(scene.beneath(name), wanted)
  if nodes.have_same_parts(override, scene.override(name)) { return none }
  Edit { name, override }
}
