// Refuses a layer that would undo work that others have committed since its revision. A conflict is
// either a clash or a jump.
import ./jumps { Move }
import ./names { Name }
import ./refusal { Refusal }
import ./scene { Scene }
import ./stage { Revision }

// What others have done to each node that conflicts.
pub type Conflicts = Map<Name, Text>

// Fails unless there are none.
pub fn refuse_any(found: Conflicts, since: Revision) {
  claim succeeds == found.is_empty()
  claim if fails Refusal(refusal) {
    every name: Name { refusal.conflicts.has(name) == found.has(name) }
  }

  if found.is_empty() { return }
  var message = "{found.key_at(0)}: {found.value_at(0)} since revision {since}"
  if found.size > 1 {
    message.add(". In all, {found.size} objects and props conflict")
  }

  fail Refusal { reason: :conflict, message, conflicts: found.keys().sorted() }
}

// An object that already conflicts keeps its first reason.
pub fn add_jumps(edit found: Conflicts, to: Scene, moves: [Move]) {
  claim every name, _ in old found { found.has(name) }
  claim if moves.is_empty() { identical(found, old found) }

  for name in jumps.find(to, moves.filter(move => not found.has(move.name))) {
    found[name] = "someone has shifted its old or new parent"
  }
}
