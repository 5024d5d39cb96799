// Refuses a layer that would undo work that others have committed since its revision. A conflict is
// either a clash or a jump.
import ./clashes
import ./jumps { Move }
import ./names { Name }
import ./refusal { Refusal }
import ./scene { Scene }
import ./stage { Revision }
import ./tree

// What others have done to each node that conflicts.
type Conflicts = Map<Name, Text>

// What has to be read from a layer as its artist left it, before a sync drops any of it.
pub data Survey { since: Revision, clashes: Conflicts = Map(), moves: List<Move> = [] }

// `from` and `to` have the same layer, on the session's revision and on the latest.
pub fn survey(from: Scene, to: Scene, names: [Name]) -> Survey {
  proved require every name: Name { identical(from.override_of(name), to.override_of(name)) }
  proved require every name: Name { from.override_of(name) is none or names.has(name) }
  proved require identical(from.stage, to.stage)

  Survey {
    since: from.revision,
    clashes: clashes.find(from, to, names),
    moves: jumps.moves(from, names),
  }
}

// Fails if anything conflicts, or if `merged` isn't a sound tree. That's the scene that force would
// give the session, and `names` are those that its layer overrode.
pub fn Survey.check(take self, merged: Scene, names: [Name]) {
  claim if succeeds {
    (old @clashes).is_empty() and every name in names { tree.is_checked(merged, name) }
  }

  claim if fails Refusal(refusal) and refusal.reason is :conflict {
    every name, _ in old @clashes { refusal.conflicts.has(name) }
  }

  // A clash may be why the tree isn't sound, so it's reported first.
  if @clashes.is_empty() { tree.check(merged, names) }
  add_jumps(edit @clashes, merged, @moves)
  refuse_any(@clashes, @since)
}

// An object that already conflicts keeps its first reason.
fn add_jumps(edit found: Conflicts, to: Scene, moves: [Move]) {
  claim every name, _ in old found { found.has(name) }
  claim if moves.is_empty() { identical(found, old found) }

  for name in jumps.find(to, moves.filter(move => not found.has(move.name))) {
    found[name] = "someone has shifted its old or new parent"
  }
}

// Fails unless there are none.
fn refuse_any(found: Conflicts, since: Revision) {
  claim succeeds == found.is_empty()
  claim if fails Refusal(refusal) {
    every name: Name { refusal.conflicts.has(name) == found.has(name) }
  }

  if found.is_empty() { return }
  var message = "{found.key_at(0)}: {found.value_at(0)} since revision {since}"
  if found.size > 1 {
    message.add(". In all, {found.size} objects and props conflict")
  }

  fail Refusal { reason: :conflict, message, conflicts: found.keys().sorted() }
}
