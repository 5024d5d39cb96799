// Finds where a layer would undo work that others have committed since its revision.
import ./names { Name }
import ./nodes { Node, Override, Patch }
import ./poses { Pose }
import ./refusal { Refusal }
import ./scene { Scene, Worlds }

// `from` and `to` have the same layer, on the session's revision and on the latest.
pub fn check_overrides(from: Scene, to: Scene, names: [Name]) {
  for name in names {
    override = from.override(name) else continue
    if clash(override, from.beneath(name), to.beneath(name)) is some(what) {
      fail Refusal(:conflict, "{name}: {what} since revision {from.revision}")
    }
  }
}

// Whether the layer changes a node that's gone, even if a different one now has its name.
pub fn is_orphaned(from: Scene, to: Scene, name: Name) -> Bool {
  if from.override(name) is not some(:changed(_)) { return false }
  not is_same_node(from.beneath(name), to.beneath(name))
}

fn is_same_node(was: Node?, now: Node?) -> Bool {
  was?.is_object() == now?.is_object() and was?.prop == now?.prop
}

// Says what others have done that the override would undo. Making the same change is no clash.
fn clash(override: Override, was: Node?, now: Node?) -> Text? {
  if was == now { return none }
  match override {
    :added(node) => if now != node { "someone has added or changed it" } else { none }
    :removed => if now is not none { "someone has changed it" } else { none }
    :changed(patch) => {
      theirs = now else return "someone has removed it"
      patch_clash(patch, was else panic("a patch has a node beneath it"), theirs)
    }
  }
}

fn patch_clash(patch: Patch, was: Node, now: Node) -> Text? {
  if not is_same_node(was, now) { return "someone has replaced it" }
  if patch.placement is not none and disagree(was.placement, now.placement, patch.placement) {
    return "someone has placed or moved it"
  }

  for key, change in patch.properties {
    if disagree(was.properties.get(key), now.properties.get(key), change) {
      return "someone has changed its {key}"
    }
  }

  none
}

fn disagree<T: Equal>(was: T, theirs: T, mine: T) -> Bool { theirs != was and theirs != mine }

// A move kept its object in place by where both parents were at the time. If others have shifted
// one of them since, it would now make the object jump. Both scenes have to be sound, and
// `check_overrides` has to have passed.
pub fn check_moves(from: Scene, to: Scene, names: [Name]) {
  var before = Shifts(from), after = Shifts(to)
  for name in names {
    if from.override(name) is not some(:changed(_)) { continue }
    if from.parent(name) == from.beneath(name)?.parent() { continue }
    if to.parent(name) == to.beneath(name)?.parent() { continue }
    if not after.of(name).is_within_tolerance(before.of(name)) {
      fail Refusal(
        :conflict,
        "{name}: someone has shifted its old or new parent since revision {from.revision}",
      )
    }
  }
}

// How far a scene's layer takes each object from where it is on the stage.
type Shifts { with_layer: Worlds, without_layer: Worlds }

fn Shifts.new(scene: Scene) -> Shifts {
  Shifts { with_layer: Worlds(scene), without_layer: Worlds(Scene { ..scene, layer: none }) }
}

fn Shifts.of(edit self, name: Name) -> Pose {
  @with_layer.pose(name).relative_to(@without_layer.pose(name))
}
