// The requests, each of which is one line of JSON, and the two forms of a reply.
import format { Flat }
import json { Json }
import ./cameras { Lens }
import ./edits { NewObject, Parts }
import ./names { Name }
import ./pages { Paging }
import ./poses { Position, Rotation }
import ./properties { Changes, Properties }
import ./refusal { Refusal }
import ./views { Source }

pub type Request = query(Query) | command(Command)

// ## Requests that read

pub type Query =
  | get(Get)
  | list(ListAll)
  | visible(ListVisible)
  | diff(Diff)
  | layer(ListLayer)
  | sessions
  | takes(Paging)

pub Query is Json { tag = :member("op") }

fn is_query(op: Str) -> Bool {
  op is "get" | "list" | "visible" | "diff" | "layer" | "sessions" | "takes"
}

pub data Get { source: Flat<Source>, name: Name }
pub data ListAll { source: Flat<Source>, paging: Flat<Paging> }
pub data ListVisible { source: Flat<Source>, paging: Flat<Paging>, camera: Viewpoint }
pub data Diff { from: Source, to: Source, paging: Flat<Paging> }
pub data ListLayer { session: Name, paging: Flat<Paging> }

// An object that has a lens, or a camera that isn't in the scene.
pub type Viewpoint = object(Name) | free(FreeCamera)
pub Viewpoint is Json { tag = :untagged }

pub data FreeCamera { position: Position, rotation: Rotation = poses.unturned, lens: Lens }

// ## Requests that write

// A take can be of any scene. Every other command works on one of its artist's sessions.
pub type Command = record(Record) | in_session(SessionCommand)

pub type SessionCommand =
  | open(Open)
  | close(Close)
  | add(Add)
  | define(Define)
  | set(SetProperties)
  | place(Place)
  | move(Move)
  | remove(Remove)
  | revert(Revert)
  | restore(Restore)
  | sync(Merge)
  | commit(Merge)

pub SessionCommand is Json { tag = :member("op") }

pub fn SessionCommand.session(self) -> Name {
  match self {
    :open(it) => it.session
    :close(it) => it.session
    :add(it) => it.session
    :define(it) => it.session
    :set(it) => it.session
    :place(it) => it.session
    :move(it) => it.session
    :remove(it) => it.session
    :revert(it) => it.session
    :restore(it) => it.session
    :sync(it) | :commit(it) => it.session
  }
}

pub data Open { session: Name, recorded: Name? }

pub Open is Json {
  recorded as "take"
  null_is_none = false
}

pub data Close { session: Name }
pub data Add { session: Name, objects: List<NewObject> }
pub data Define { session: Name, name: Name, properties: Properties = Map() }
pub data SetProperties { session: Name, name: Name, properties: Changes }
pub data Place { session: Name, name: Name, position: Position?, rotation: Rotation? }

// A null parent is the top of the tree. Leaving it out is more likely a mistake.
pub data Move { session: Name, name: Name, parent: Name?? }
  where parent is not none, "needs a parent, or null"

pub data Remove { session: Name, name: Name }

// Leaving out `only` or `names` means everything, which a stray null mustn't ask for.
pub data Revert { session: Name, names: List<Name>, only: Parts? }
pub data Restore { session: Name, from: Source, names: List<Name>? }
pub Revert is Json { null_is_none = false }
pub Restore is Json { null_is_none = false }

pub data Merge { session: Name, force: Bool = false }
pub data Record { source: Flat<Source>, name: Name }

// ## Parsing

data Header is Json { op: Text }
data Hello { token: Text }
type Greeting = hello(Hello)
Greeting is Json { tag = :member("op") }
type Recording = record(Record)
Recording is Json { tag = :member("op") }

// Returns the token that a connection's first line has to hold.
pub fn parse_greeting(line: [u8]) -> Text? {
  :hello(hello) = json.decode_strict<Greeting>(line) catch _ { return none }
  hello.token
}

pub fn parse(line: [u8]) -> Request {
  parse_json(line) catch e {
    // The decoder's own message would list only the commands, and not the queries.
    if e.path == "op" {
      fail Refusal(:invalid, "\"op\": must be the name of a request")
    }

    fail Refusal(:invalid, e.public_message())
  }
}

fn parse_json(line: [u8]) -> Request {
  op = json.decode<Header>(line).op
  if is_query(op) {
    return :query(json.decode_strict<Query>(line, accepts_non_finite: false))
  }

  if op == "record" {
    :record(it) = json.decode_strict<Recording>(line, accepts_non_finite: false)
    return :command(:record(it))
  }

  :command(:in_session(json.decode_strict<SessionCommand>(line, accepts_non_finite: false)))
}

// ## Replies

// Begins the reply to a request that was carried out.
pub fn accepted() -> json.Writer { json.object().put("ok", true) }

const max_conflicts_named = 1_000

pub fn refused(refusal: Refusal) -> Text {
  reply =
    json.object().put("ok", false).put("error", refusal.reason.name).put("message", refusal.message)
  if refusal.reason is not :conflict { return reply.finish() }
  reply
    .put("count", refusal.conflicts.size)
    .put("names", copy refusal.conflicts.first_items(max_conflicts_named))
    .finish()
}
