// A clash is an override that would undo what others have committed to the same node.
import ./names { Name }
import ./nodes { have_same_kind_and_prop, Node, Override, Patch }
import ./scene { Scene }
import ./stage { Revision }

// Returns what others have done to each node that clashes. `from` and `to` have the same layer, on
// the session's revision and on the latest.
pub fn find(from: Scene, to: Scene, names: [Name]) -> Map<Name, Text> {
  proved require every name: Name { identical(from.override_of(name), to.override_of(name)) }
  proved require every name: Name { from.override_of(name) is none or names.has(name) }
  proved require identical(from.stage, to.stage)
  claim every name: Name {
    result.has(name)
      or (keeps_work_since(to, from.revision, to.without_layer(), name)
        and not is_orphan(from, to, name))
  }

  var found = Map<Name, Text>()
  for at, name in names {
    invariant every done in names[..at] {
      found.has(done)
        or (keeps_work_since(to, from.revision, to.without_layer(), done)
          and not is_orphan(from, to, done))
    }

    if clash_since(from, to, name) is some(what) { found[name] = what }
  }

  found
}

// Each version of the node is compared with the latest, since putting back what the session's
// revision had is work too.
fn clash_since(from: Scene, to: Scene, name: Name) -> Text? {
  proved require identical(from.override_of(name), to.override_of(name))
  proved require identical(from.stage, to.stage)
  claim if result is none {
    keeps_work_since(to, from.revision, to.without_layer(), name) and not is_orphan(from, to, name)
  }

  override = try to.override(name)
  now = to.beneath(name)
  revisions = to.stage.revisions_from(name, from.revision)
  for at, revision in revisions {
    invariant every done in revisions[..at] {
      keeps_work(to, to.stage_at(done), to.without_layer(), name)
        and if override is :changed(_) {
          to.stage_at(done).has_kind_and_prop_like(to.without_layer(), name)
        }
    }

    if clash(override, to.stage.node(name, revision), now) is some(what) { return what }
  }

  none
}

// Whether the layer changes a node that's gone, even if a different one now has its name.
pub fn is_orphaned(from: Scene, to: Scene, name: Name) -> Bool {
  claim result == is_orphan(from, to, name)

  if from.override(name) is not some(:changed(_)) { return false }
  not have_same_kind_and_prop(from.beneath(name), to.beneath(name))
}

// Says what others have done that the override would undo. Making the same change is no clash.
fn clash(override: Override, was: Node?, now: Node?) -> Text? {
  if was == now { return none }
  match override {
    :added(node) => if now != node { "someone has added or changed it" } else { none }
    :removed => if now is not none { "someone has changed it" } else { none }
    :changed(patch) => {
      theirs = now else return "someone has removed it"
      earlier = was else return "someone has replaced it"
      patch_clash(patch, earlier, theirs)
    }
  }
}

fn patch_clash(patch: Patch, was: Node, now: Node) -> Text? {
  claim if result is none {
    have_same_kind_and_prop(was, now)
      and keeps(patch.placement else now.placement, was.placement, now.placement)
      and every key, change in patch.properties {
        keeps(change, was.properties.get(key), now.properties.get(key))
      }
  }

  if not have_same_kind_and_prop(was, now) { return "someone has replaced it" }
  if patch.placement is not none and disagree(was.placement, now.placement, patch.placement) {
    return "someone has placed or moved it"
  }

  for key, change in patch.properties {
    if disagree(was.properties.get(key), now.properties.get(key), change) {
      return "someone has changed its {key}"
    }
  }

  none
}

fn disagree<T: Equal>(was: T, theirs: T, mine: T) -> Bool { theirs != was and theirs != mine }

// ## Terms for claims

// Whether `from` patches a node that `to` no longer has, or has as another kind or of another prop.
pub spec fn is_orphan(from: Scene, to: Scene, name: Name) -> Bool {
  from.override_of(name) is some(:changed(_))
    and not from.without_layer().has_kind_and_prop_like(to.without_layer(), name)
}

// **Lost work.** Whatever others did to this node after revision `first` is still there in
// `merged`, even if it put back what an earlier revision had. `theirs` is the latest revision.
pub spec fn keeps_work_since(merged: Scene, first: Revision, theirs: Scene, name: Name) -> Bool {
  every revision: Revision {
    if first <= revision <= theirs.revision {
      keeps_work(merged, theirs.stage_at(revision), theirs, name)
    }
  }
}

// Whatever differs in this node between `base` and `theirs` is as they have it in `merged`, whether
// they added, removed, replaced, placed or moved it, or set or cleared a property. Here 0 and -0
// are the same.
spec fn keeps_work(merged: Scene, base: Scene, theirs: Scene, name: Name) -> Bool {
  (base.has_kind_and_prop_like(theirs, name) or merged.has_kind_and_prop_like(theirs, name))
    and keeps(merged.placement_of(name), base.placement_of(name), theirs.placement_of(name))
    and every key: Name {
      keeps(merged.own_value(name, key), base.own_value(name, key), theirs.own_value(name, key))
    }
}

spec fn keeps<T: Exact + Equal>(merged: T, base: T, theirs: T) -> Bool {
  theirs == base or identical(theirs, base) or merged == theirs or identical(merged, theirs)
}
