// The stored data, and the rules that every change to it has to follow.
import server/saved_state
import server/store
import ./names { Name }
import ./refusal { Refusal }

const max_sessions_per_artist = 32

// An artist and the name of one of their sessions. The artist comes from the connection's token,
// and never from a request, so nobody can even name another artist's session.
pub type SessionKey = (Text, Name)

pub data Session { opened_at: Moment }

pub type State { sessions: store.Table<SessionKey, Session> = store.Table() }
pub State is store.Tables

pub const database = saved_state.Database<State>.new()

pub State is saved_state.Stored {
  fn rules(_before: State, _after: State, edit _tx: saved_state.Tx) {}
}

pub fn State.new() -> State { State {} }

// ## Sessions

pub fn State.open_session(edit self, key: SessionKey, now: Moment) {
  (artist, name) = key
  if @sessions.has(key) { fail Refusal(:exists, "you already have a session {name}") }
  if @sessions.count_under(artist) >= max_sessions_per_artist {
    fail Refusal(:full, "you already have {max_sessions_per_artist} sessions")
  }

  @sessions.insert(key, Session { opened_at: now })
}
