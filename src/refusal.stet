// Why a request was refused. A refused request changes nothing.
import ./names { Name }

// The client gets the case's name as `error`.
pub type Reason =
  | invalid   // The request is malformed, or a value is out of range.
  | denied    // The client hasn't signed in.
  | missing   // There's nothing of that name.
  | exists    // That name is taken.
  | cycle     // An object would be its own ancestor.
  | in_use    // An object would lose its parent or its prop.
  | too_far   // A move can't keep the object in place.
  | conflict  // Someone has committed a change that the layer would undo.
  | stale     // The scene has changed since the first page.
  | full      // A quota, the memory or the disk is used up.
  | busy      // The server can't do it now, but may later.

pub data Refusal {
  reason: Reason,
  message: Text,
  conflicts: List<Name> = [],  // Every object and prop that conflicts, in order.
}

pub fn Refusal.new(reason: Reason, take message: Text) -> Refusal { Refusal { reason, message } }
