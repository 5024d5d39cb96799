// Frees the layers of closed sessions. One change that freed a large layer would need more memory
// than a full server has.
import server/rules
import ./state { database }

const overrides_per_change = 250

// If this is cut short, the next call frees the rest.
pub fn sweep() {
  while database.state().closed_layer() is not none {
    database.change(rules.no_caller(), (state, tx) => {
      tx.allow_when_full()
      state.sweep(overrides_per_change)
    }) catch e {
      return Log.line("a closed session's layer couldn't be freed yet: {e}")
    }
  }
}
