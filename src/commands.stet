// The requests that write. Each edits a draft of the State, which is discarded if it's refused.
import ./protocol { accepted, Request }
import ./state { State }

// Returns the reply.
pub fn run(edit state: State, artist: Str, command: Request, now: Moment) -> Text {
  match command {
    :open(request) => {
      state.open_session((artist, request.session), now)
      accepted().finish()
    }
  }
}
