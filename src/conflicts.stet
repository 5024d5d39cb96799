// Finds where a layer would undo work that others have committed since its revision.
import ./edits { Edit }
import ./names { Name }
import ./nodes { is_same_node, Node, Override, Patch }
import ./poses { Pose }
import ./refusal { Refusal }
import ./scene { Scene, Worlds }
import ./stage { Revision }

// If `theirs` has made the same move as the layer, returns the edit that gives it their digits.
pub fn match_digits(scene: Scene, theirs: Revision, name: Name) -> Edit? {
  claim (result is not none) == is_same_move(scene, scene.stage_at(theirs), name)
  claim if result is some(change) {
    change.name == name and has_their_digits(change.override, scene, scene.stage_at(theirs), name)
  }

  override = try scene.override(name)
  mine = try override.placement()
  if mine.parent == (try scene.beneath(name)?.placement).parent { return none }
  committed = try scene.stage.node(name, theirs)?.placement
  if mine.parent != committed.parent or not mine.pose.is_within_tolerance(committed.pose) {
    return none
  }

  Edit { name, override: nodes.amend(override, Patch { placement: committed }) }
}

// What others have done to each node that conflicts.
pub type Conflicts = Map<Name, Text>

// Fails unless there are none.
pub fn refuse_any(found: Conflicts, since: Revision) {
  claim succeeds == found.is_empty()
  claim if fails Refusal(refusal) {
    every name: Name { refusal.conflicts.has(name) == found.has(name) }
  }

  if found.is_empty() { return }
  var message = "{found.key_at(0)}: {found.value_at(0)} since revision {since}"
  if found.size > 1 {
    message.add(". In all, {found.size} objects and props conflict")
  }

  fail Refusal { reason: :conflict, message, conflicts: found.keys().sorted() }
}

// `from` and `to` have the same layer, on the session's revision and on the latest.
pub fn clashes(from: Scene, to: Scene, names: [Name]) -> Conflicts {
  proved require every name: Name { identical(from.override_of(name), to.override_of(name)) }
  proved require every name: Name { from.override_of(name) is none or names.has(name) }
  proved require identical(from.stage, to.stage)
  claim every name: Name {
    result.has(name)
      or (keeps_work_since(to, from.revision, to.without_layer(), name)
        and not is_orphan(from, to, name))
  }

  var found = Map<Name, Text>()
  for at, name in names {
    invariant every done in names[..at] {
      found.has(done)
        or (keeps_work_since(to, from.revision, to.without_layer(), done)
          and not is_orphan(from, to, done))
    }

    if clash_since(from, to, name) is some(what) { found[name] = what }
  }

  found
}

// Each version of the node is compared with the latest, since putting back what the session's
// revision had is work too.
fn clash_since(from: Scene, to: Scene, name: Name) -> Text? {
  proved require identical(from.override_of(name), to.override_of(name))
  proved require identical(from.stage, to.stage)
  claim if result is none {
    keeps_work_since(to, from.revision, to.without_layer(), name) and not is_orphan(from, to, name)
  }

  override = try to.override(name)
  now = to.beneath(name)
  revisions = to.stage.revisions_from(name, from.revision)
  for at, revision in revisions {
    invariant every done in revisions[..at] {
      keeps_work(to, to.stage_at(done), to.without_layer(), name)
        and if override is :changed(_) { is_same_kind(to.stage_at(done), to.without_layer(), name) }
    }

    if clash(override, to.stage.node(name, revision), now) is some(what) { return what }
  }

  none
}

// Whether the layer changes a node that's gone, even if a different one now has its name.
pub fn is_orphaned(from: Scene, to: Scene, name: Name) -> Bool {
  claim result == is_orphan(from, to, name)

  if from.override(name) is not some(:changed(_)) { return false }
  not is_same_node(from.beneath(name), to.beneath(name))
}

// Says what others have done that the override would undo. Making the same change is no clash.
fn clash(override: Override, was: Node?, now: Node?) -> Text? {
  if was == now { return none }
  match override {
    :added(node) => if now != node { "someone has added or changed it" } else { none }
    :removed => if now is not none { "someone has changed it" } else { none }
    :changed(patch) => {
      theirs = now else return "someone has removed it"
      earlier = was else return "someone has replaced it"
      patch_clash(patch, earlier, theirs)
    }
  }
}

fn patch_clash(patch: Patch, was: Node, now: Node) -> Text? {
  claim if result is none {
    is_same_node(was, now)
      and keeps(patch.placement else now.placement, was.placement, now.placement)
      and every key, change in patch.properties {
        keeps(change, was.properties.get(key), now.properties.get(key))
      }
  }

  if not is_same_node(was, now) { return "someone has replaced it" }
  if patch.placement is not none and disagree(was.placement, now.placement, patch.placement) {
    return "someone has placed or moved it"
  }

  for key, change in patch.properties {
    if disagree(was.properties.get(key), now.properties.get(key), change) {
      return "someone has changed its {key}"
    }
  }

  none
}

fn disagree<T: Equal>(was: T, theirs: T, mine: T) -> Bool { theirs != was and theirs != mine }

// Returns how far a sound scene's layer shifts each object that it moves.
pub fn shifts_of_moves(scene: Scene, names: [Name]) -> List<(Name, Pose)> {
  var shifts = Shifts(scene)
  names.filter(name => is_moved(scene, name)).map(name => (name, shifts.of(name)))
}

fn is_moved(scene: Scene, name: Name) -> Bool {
  scene.override(name) is some(:changed(_)) and scene.parent(name) != scene.beneath(name)?.parent()
}

// A move kept its object in place by where both parents were at the time. If others have shifted
// one of them since, it would now make the object jump. `to` needn't be sound.
pub fn add_jumps(edit found: Conflicts, to: Scene, moves: [(Name, Pose)]) {
  claim every name, _ in old found { found.has(name) }
  claim if moves.is_empty() { identical(found, old found) }

  var shifts = Shifts(to)
  for (name, before) in moves {
    if found.has(name) or not is_moved(to, name) or not shifts.can_find(name) { continue }
    if not shifts.of(name).is_within_tolerance(before) {
      found[name] = "someone has shifted its old or new parent"
    }
  }
}

// How far a scene's layer takes each object from where its old parent would have it. What the layer
// does to that parent, or to anything above it, doesn't count.
type Shifts {
  scene: Scene,
  with_layer: Worlds,
  without_layer: Worlds,
  anchors: Map<Name, Name?> = Map(),  // So that no chain of removed objects is followed twice.
  in_world: Map<Name, Bool> = Map(),
}

fn Shifts.new(scene: Scene) -> Shifts {
  Shifts { scene, with_layer: Worlds(scene), without_layer: Worlds(Scene { ..scene, layer: none }) }
}

fn Shifts.of(edit self, name: Name) -> Pose {
  anchor = @anchor(name)
  moved = @with_layer.pose(name).relative_to(@with_layer.pose(anchor))
  unmoved = @without_layer.pose(name).relative_to(@without_layer.pose(anchor))
  moved.relative_to(unmoved)
}

// Returns whether an object has a shift, which it always does in a sound scene.
fn Shifts.can_find(edit self, name: Name) -> Bool {
  anchor = @anchor(name)
  @is_in_world(name) and @is_in_world(anchor)
}

// Returns whether an object's parents are all there, and come to an end.
fn Shifts.is_in_world(edit self, object: Name?) -> Bool {
  var chain = List<Name>(), next = copy object
  while next is some(name) and @in_world.get(name) != true {
    if @in_world.has(name) { return false }
    @in_world[name] = false  // A cycle comes back to this.
    chain.push(name)
    placement = @scene.node(name)?.placement else return false
    next = placement.parent
  }

  for name in chain { @in_world[name] = true }
  true
}

// Returns an object's nearest ancestor on the stage that the layer doesn't remove or replace.
fn Shifts.anchor(edit self, name: Name) -> Name? {
  var gone = List<Name>(), anchor = @scene.beneath(name)?.parent()
  while anchor is some(ancestor) and @scene.override(ancestor) is some(:removed | :added(_)) {
    gone.push(ancestor)
    anchor = @anchors.get(ancestor) else @scene.beneath(ancestor)?.parent()
  }

  for ancestor in gone { @anchors[ancestor] = anchor }
  anchor
}

// ## Terms for claims

// Whether `from` patches a node that `to` no longer has, or has as another kind or of another prop.
pub spec fn is_orphan(from: Scene, to: Scene, name: Name) -> Bool {
  from.override_of(name) is some(:changed(_))
    and not is_same_kind(from.without_layer(), to.without_layer(), name)
}

pub spec fn is_same_kind(a: Scene, b: Scene, name: Name) -> Bool {
  a.has(name) == b.has(name)
    and a.has_object(name) == b.has_object(name)
    and a.prop_of(name) == b.prop_of(name)
}

// **Rounding.** Whether the layer and `theirs` give an object the same new parent, and local poses
// that are within a move's tolerance.
pub spec fn is_same_move(scene: Scene, theirs: Scene, name: Name) -> Bool {
  scene.without_layer().placement_of(name) is some(was)
    and scene.placement_of(name) is some(mine)
    and theirs.placement_of(name) is some(committed)
    and mine.parent != was.parent
    and mine.parent == committed.parent
    and mine.pose.is_within_tolerance(committed.pose)
}

// Whether this is the layer's override, but with the placement of `theirs`.
pub spec fn has_their_digits(override: Override?, scene: Scene, theirs: Scene, name: Name) -> Bool {
  override is some(it)
    and identical(it.placement(), theirs.placement_of(name))
    and nodes.differs_only_in_placement(it, scene.override_of(name))
}

pub spec fn differs_only_in_placement(a: Scene, b: Scene, name: Name) -> Bool {
  is_same_kind(a, b, name)
    and every key: Name { identical(a.own_value(name, key), b.own_value(name, key)) }
}

// **Lost work.** Whatever others did to this node after revision `first` is still there in
// `merged`, even if it put back what an earlier revision had. `theirs` is the latest revision.
pub spec fn keeps_work_since(merged: Scene, first: Revision, theirs: Scene, name: Name) -> Bool {
  every revision: Revision {
    if first <= revision <= theirs.revision {
      keeps_work(merged, theirs.stage_at(revision), theirs, name)
    }
  }
}

// Whatever differs in this node between `base` and `theirs` is as they have it in `merged`, whether
// they added, removed, replaced, placed or moved it, or set or cleared a property. Here 0 and -0
// are the same.
spec fn keeps_work(merged: Scene, base: Scene, theirs: Scene, name: Name) -> Bool {
  (is_same_kind(base, theirs, name) or is_same_kind(merged, theirs, name))
    and keeps(merged.placement_of(name), base.placement_of(name), theirs.placement_of(name))
    and every key: Name {
      keeps(merged.own_value(name, key), base.own_value(name, key), theirs.own_value(name, key))
    }
}

spec fn keeps<T: Exact + Equal>(merged: T, base: T, theirs: T) -> Bool {
  theirs == base or identical(theirs, base) or merged == theirs or identical(merged, theirs)
}
