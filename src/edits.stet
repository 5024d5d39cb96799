// Works out the overrides that an artist's request puts in their layer. Whether those leave a
// sound tree is decided when they're written.
import json { Json }
import ./builtins
import ./names { Name }
import ./nodes { Node, Override, Patch, Placement }
import ./poses { Pose, Position, Rotation }
import ./properties { Changes, Properties }
import ./refusal { Refusal }
import ./scene { passes_the_check, Scene }
import ./worlds { Worlds }

// A layer's new override for a name, or none to have no override.
pub data Edit { name: Name, override: Override? }

// Fails if the edit would have the scene's layer set or clear too many of one node's properties.
pub fn Edit.check_quota(self, scene: Scene) {
  some(:changed(patch)) = @override else return
  earlier = if scene.override(@name) is some(:changed(it)) { it } else { Patch {} }
  properties.check_growth(@name, earlier.properties, patch.properties)
}

pub data NewObject is Json {
  name: Name,
  parent: Name? = none,
  position: Position = poses.origin,
  rotation: Rotation = poses.unturned,
  prop: Name? = none,
  properties: Properties = Map(),
}

pub fn add(scene: Scene, objects: [NewObject]) -> List<Edit> {
  var seen = Set<Name>(), edits = List<Edit>()
  for object in objects {
    if not seen.add(object.name) { fail Refusal(:exists, "{object.name} is listed twice") }
    placement = Placement { parent: object.parent, pose: Pose(object.position, object.rotation) }
    node = Node { placement, prop: object.prop, properties: object.properties }
    edits.push(add_node(scene, object.name, node))
  }

  edits
}

pub fn define(scene: Scene, name: Name, values: Properties) -> Edit {
  add_node(scene, name, Node { placement: none, prop: none, properties: values })
}

fn add_node(scene: Scene, name: Name, take node: Node) -> Edit {
  if scene.node(name) is not none { fail Refusal(:exists, "there's already a {name}") }
  builtins.check_given(node.properties)
  Edit { name, override: :added(node) }
}

pub fn set(scene: Scene, name: Name, changes: Changes) -> Edit {
  claim if succeeds {
    result.name == name
      and scene.has(name)
      and result.override is some(override)
      and nodes.differs_only_by(override, scene.override_of(name), changes)
  }

  _ = scene.find(name)
  builtins.check_changes(changes)
  amend(scene, name, Patch { properties: changes })
}

// Changes an object's pose under the parent that it has. Its children go with it.
pub fn place(scene: Scene, name: Name, position: Position?, rotation: Rotation?) -> Edit {
  Placement { parent, pose: was } = find_placement(scene, name)
  pose = Pose {
    position: if position is some(given) { given } else { was.position },
    rotation: if rotation is some(given) {
      Pose(poses.origin, given).rotation
    } else {
      was.rotation
    },
  }

  amend(scene, name, Patch { placement: Placement { parent, pose } })
}

// Gives an object a new parent, or none, and the pose there that leaves it where it is. There's no
// edit if it already has that parent, since working out the pose that it has would round it.
pub fn move(scene: Scene, name: Name, parent: Name?) -> Edit? {
  claim if succeeds {
    scene.has_object(name) and (result is none) == (scene.parent_of(name) == parent)
  }

  claim if succeeds and result is some(change) {
    change.name == name
      and change.override is some(override)
      and override.placement() is some(placement)
      and placement.parent == parent
      and scene.would_stay(name, placement)
      and nodes.differs_only_in_placement(override, scene.override_of(name))
  }

  if find_placement(scene, name).parent == parent { return none }
  if parent is some(given) { _ = find_placement(scene, given) }

  var worlds = Worlds(scene)
  (was, above) = (worlds.pose(name), worlds.pose(parent))
  pose = poses.keep_in_place(was, above)
    else fail Refusal(:too_far, "{name} is too far out to be kept in place under that parent")
  proof passes_the_check(scene, name, Placement { parent, pose }, was, above)
  amend(scene, name, Patch { placement: Placement { parent, pose } })
}

// Removes a prop, or an object along with everything under it.
pub fn remove(scene: Scene, name: Name) -> List<Edit> {
  _ = scene.find(name)
  var edits = List<Edit>(), waiting: List<Name> = [name]
  while waiting.pop() is some(next) {
    waiting.append(scene.children(next))
    override: Override? = if scene.beneath(next) is none { none } else { :removed }
    edits.push(Edit { name: next, override })
  }

  edits
}

// The parts of an override to take back.
pub data Parts is Json { placement: Bool = false, properties: Set<Name> = Set() }

// Takes back the layer's override of a node, or only some parts of it, so that the stage shows.
pub fn revert(scene: Scene, name: Name, only: Parts?) -> Edit {
  parts = only else return Edit { name, override: none }
  override = scene.override(name) else return Edit { name, override: none }
  :changed(patch) = override else fail Refusal(
    :invalid,
    "the layer adds or removes {name}, so it can only be reverted whole",
  )

  kept = Patch {
    placement: if parts.placement { none } else { patch.placement },
    properties: patch.properties.filter((key, _) => not parts.properties.has(key)),
  }

  Edit { name, override: if kept == Patch {} { none } else { :changed(kept) } }
}

fn find_placement(scene: Scene, name: Name) -> Placement {
  scene.node(name)?.placement else fail Refusal(:missing, "there's no object {name}")
}

fn amend(scene: Scene, name: Name, patch: Patch) -> Edit {
  claim result.name == name
  claim if scene.has(name) and patch.placement is not none {
    result.override is some(override)
      and identical(override.placement(), patch.placement)
      and if patch.properties.is_empty() {
        nodes.differs_only_in_placement(override, scene.override_of(name))
      }
  }

  Edit { name, override: nodes.amend(scene.override(name), patch) }
}
