// Handles one connection. A write gets its reply only once it's on disk, and a read sees only
// what's on disk.
import error
import net
import server/auth_throttle
import server/config
import server/listener
import server/rules
import server/store
import ./commands
import ./protocol
import ./queries
import ./refusal { Refusal }
import ./state { database }

const max_greeting_size = 1 << 10
const max_request_size = 1 << 20
const query_memory = 4 << 20  // About what it takes to build the largest page.

pub const options: listener.Options = listener.Options {
  idle_timeout: 1h,  // Artists wait for as long as a take lasts.
  request_read_timeout: 30s,
  shutdown_timeout: 4s,
  files_per_connection: 0,
}

pub fn handle_connection(edit connection: listener.Connection, crew: config.Tokens) {
  // Each request is run as the artist whose token began the connection.
  claim before queries.run(_, who, _) { is_signed_in(who) }
  claim before commands.run(_, who, _, _) { is_signed_in(who) }

  artist = sign_in(edit connection, crew) catch Refusal(refusal) {
    return connection.send("{protocol.refused(refusal)}\n")
  }

  connection.send("{protocol.accepted().put("artist", artist).finish()}\n")
  loop {
    connection.mark_idle()  // A shutdown doesn't wait for a connection that is between requests.
    line = connection.read_line(max_request_size)
    reply = respond(edit connection, artist, line) catch e {
      match e {
        Refusal(refusal) => protocol.refused(refusal)
        error.Error(failure) => protocol.refused(explain(failure) else return)
        listener.EndReason(reason) => fail reason
      }
    }

    connection.send("{reply}\n")
  }
}

spec fn is_signed_in(artist: Str) -> Bool {
  any auth_throttle.verify_token_text(_, _, _) returned verdict {
    verdict is :valid(name) and name == artist
  }
}

// Returns the name of the artist whose token is in the first line.
fn sign_in(edit connection: listener.Connection, crew: config.Tokens) -> Text {
  token = protocol.parse_greeting(connection.read_line(max_greeting_size))
    else fail Refusal(:denied, "the first request has to be hello, with a token")
  match auth_throttle.verify_token_text(connection.socket, token, crew) {
    :valid(artist) => artist
    :invalid => fail Refusal(:denied, "that token isn't known")
    :try_later => fail Refusal(:busy, "there have been too many wrong tokens")
  }
}

fn respond(edit connection: listener.Connection, artist: Str, line: [u8]) -> Text {
  match protocol.parse(line) {
    :query(query) => {
      connection.reserve_memory(query_memory)
      store.read_state(database.state(), state => queries.run(state, artist, query))
    }
    :command(command) => database.change(
      rules.no_caller(),
      (state, tx) => commands.run(edit state, artist, command, tx.now),
    )
  }
}

// Says why the store failed. Returns none if the change may have been saved after all, since a
// refusal promises that nothing was.
fn explain(failure: error.Error) -> Refusal? {
  Log.line("the store failed: {failure}")
  if not failure.had_no_effect() { return none }
  if failure.status is 413 | 507 { return Refusal(:full, "the server has no room to save that") }
  Refusal(:busy, "the server can't do that now")
}

pub fn send_goodbye(socket: net.Conn, reason: listener.EndReason) {
  refusal = match reason {
    :full => Refusal(:busy, "the server has too many connections")
    :too_long => Refusal(:invalid, "the line is too long")
    :draining | :idle | :stopped(_) | :closed | :aborted => return
  }

  _ = Net.write(socket, "{protocol.refused(refusal)}\n")
}
