// Two artists who make the same move can get poses that differ in their last digits. Before a layer
// is checked for conflicts, each such move is given the digits that were committed.
import ./edits { Edit }
import ./names { Name }
import ./nodes { Override, Patch }
import ./scene { Scene }
import ./stage { Revision }

// If `theirs` has made the same move as the layer, returns the edit that gives it their digits.
pub fn with_their_digits(scene: Scene, theirs: Revision, name: Name) -> Edit? {
  claim (result is not none) == is_same_move(scene, scene.stage_at(theirs), name)
  claim if result is some(change) {
    change.name == name and has_their_digits(change.override, scene, scene.stage_at(theirs), name)
  }

  override = try scene.override(name)
  mine = try override.placement()
  if mine.parent == (try scene.beneath(name)?.placement).parent { return none }
  committed = try scene.stage.node(name, theirs)?.placement
  if mine.parent != committed.parent or not mine.pose.is_within_tolerance(committed.pose) {
    return none
  }

  Edit { name, override: nodes.amend(override, Patch { placement: committed }) }
}

// ## Terms for claims

// **Rounding.** Whether the layer and `theirs` give an object the same new parent, and local poses
// that are within a move's tolerance.
pub spec fn is_same_move(scene: Scene, theirs: Scene, name: Name) -> Bool {
  scene.without_layer().placement_of(name) is some(was)
    and scene.placement_of(name) is some(mine)
    and theirs.placement_of(name) is some(committed)
    and mine.parent != was.parent
    and mine.parent == committed.parent
    and mine.pose.is_within_tolerance(committed.pose)
}

// Whether this is the layer's override, but with the placement of `theirs`.
pub spec fn has_their_digits(override: Override?, scene: Scene, theirs: Scene, name: Name) -> Bool {
  override is some(it)
    and identical(it.placement(), theirs.placement_of(name))
    and nodes.differs_only_in_placement(it, scene.override_of(name))
}

pub spec fn differs_only_in_placement(a: Scene, b: Scene, name: Name) -> Bool {
  a.has_kind_and_prop_like(b, name)
    and every key: Name { identical(a.own_value(name, key), b.own_value(name, key)) }
}
