// The requests, each of which is one line of JSON, and the two forms of a reply.
import json { Json }
import ./names { Name }
import ./refusal { Refusal }

pub data Hello is Json { token: Text }
pub data InSession is Json { session: Name }

pub type Request = open(InSession)
pub Request is Json { tag = :member("op") }

type Greeting = hello(Hello)
Greeting is Json { tag = :member("op") }

// Returns the token that a connection's first line has to hold.
pub fn parse_greeting(line: [u8]) -> Text? {
  :hello(hello) = json.decode_strict<Greeting>(line) catch _ { return none }
  hello.token
}

pub fn parse(line: [u8]) -> Request {
  json.decode_strict<Request>(line, accepts_non_finite: false) catch e {
    fail Refusal(:invalid, e.public_message())
  }
}

// Begins the reply to a request that was carried out.
pub fn accepted() -> json.Writer { json.object().put("ok", true) }

pub fn refused(refusal: Refusal) -> Text {
  json.object()
    .put("ok", false)
    .put("error", refusal.reason.name)
    .put("message", refusal.message)
    .finish()
}
