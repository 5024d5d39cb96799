// Handles one connection. A write gets its reply only once it's on disk, and a read sees only
// what's on disk.
import error
import net
import tasks
import server/auth_throttle
import server/config
import server/listener
import server/rules
import ./commands
import ./protocol { Command }
import ./queries
import ./refusal { Refusal }
import ./room { Room }
import ./state { database }
import ./sweeping

const max_greeting_size = 1 << 10
const max_request_size = 1 << 20
const no_memory = Refusal(:full, "the server doesn't have enough memory for that")

pub const options: listener.Options = listener.Options {
  idle_timeout: 1h,  // Artists wait for as long as a take lasts.
  request_read_timeout: 30s,
  shutdown_timeout: 4s,
  files_per_connection: 0,
}

pub fn handle_connection(edit connection: listener.Connection, crew: config.Tokens) {
  // Each request is run as the artist whose token began the connection.
  claim before queries.run(_, who, _, _) { is_signed_in(who) }
  claim before commands.run(_, who, _, _) { is_signed_in(who) }

  artist = sign_in(edit connection, crew) catch Refusal(refusal) {
    return connection.send(refusal_line(refusal))
  }

  connection.send("{protocol.accepted().put("artist", artist).finish()}\n")
  loop {
    connection.mark_idle()  // A shutdown doesn't wait for a connection that is between requests.
    line = connection.read_line(max_request_size)
    reply = respond(artist, line) catch e {
      match e {
        Refusal(refusal) => refusal_line(refusal)
        error.Error(failure) => refusal_line(explain(failure) else return)
        listener.EndReason(reason) => fail reason
      }
    }

    connection.send(reply)
  }
}

spec fn is_signed_in(artist: Str) -> Bool {
  any auth_throttle.verify_token_text(_, _, _) returned verdict {
    verdict is :valid(name) and name == artist
  }
}

// Returns the name of the artist whose token is in the first line.
fn sign_in(edit connection: listener.Connection, crew: config.Tokens) -> Text {
  token = protocol.parse_greeting(connection.read_line(max_greeting_size))
    else fail Refusal(:denied, "the first request has to be hello, with a token")
  match auth_throttle.verify_token_text(connection.socket, token, crew) {
    :valid(artist) => artist
    :invalid => fail Refusal(:denied, "that token isn't known")
    :try_later => fail Refusal(:busy, "there have been too many wrong tokens")
  }
}

fn refusal_line(refusal: Refusal) -> Text { "{protocol.refused(refusal)}\n" }

// A full server leaves each request about a hundredth of its memory, and waiting brings no more. So
// a read that doesn't fit is run again with scant room.
fn respond(artist: Str, line: [u8]) -> Text {
  claim before commands.run(_, who, _, _) { who == artist }

  if_memory_allows(() => reply_line(artist, line, :ample))
    else if_memory_allows(() => reply_line(artist, line, :scant))
    else fail no_memory
}

// Returns none if the work ran out of memory before it could have saved anything.
fn if_memory_allows(work: concurrent fn() -> Text fails Refusal | error.Error) -> Text? {
  tasks.isolated(work) catch tasks.StopReport(stop) {
    if stop.reason is :memory and not stop.had_side_effect { return none }
    fail listener.EndReason.stopped(stop.reason)
  }
}

// The line is ended here, since the connection may have no memory for another copy of it.
fn reply_line(artist: Str, line: [u8], room: Room) -> Text {
  reply = match protocol.parse(line) {
    :query(query) => queries.run(database.state(), artist, query, room)
    :command(_) if room is :scant => fail no_memory  // It would need as much as it did before.
    :command(command) => write(artist, command)
  }

  "{reply}\n"
}

fn write(artist: Str, command: Command) -> Text {
  if command is :in_session(:close(_)) { return close(artist, command) }
  database.change(
    rules.no_caller(),
    (state, tx) => commands.run(edit state, artist, command, tx.now),
  )
}

// Closing a session is how an artist frees memory, so a full server has to allow it. That's safe,
// since it only removes a row. Its layer is then freed before the reply.
fn close(artist: Str, command: Command) -> Text {
  reply = database.change(rules.no_caller(), (state, tx) => {
    tx.allow_when_full()
    commands.run(edit state, artist, command, tx.now)
  })

  sweeping.sweep()
  reply
}

// Says why the store failed. Returns none if the change may have been saved after all, since a
// refusal promises that nothing was.
fn explain(failure: error.Error) -> Refusal? {
  Log.line("the store failed: {failure}")
  if not failure.had_no_effect() { return none }
  if failure.cause is :no_memory { return no_memory }
  if failure.status is 413 | 507 { return Refusal(:full, "the server has no room to save that") }
  Refusal(:busy, "the server can't do that now")
}

pub fn send_goodbye(socket: net.Conn, reason: listener.EndReason) {
  refusal = match reason {
    :full => Refusal(:busy, "the server has too many connections for its memory or its open files")
    :too_long => Refusal(:invalid, "the line is too long")
    :draining | :idle | :stopped(_) | :closed | :aborted => return
  }

  _ = Net.write(socket, refusal_line(refusal))
}
