// Finds the scene that a request names.
import json { Json }
import ./names { Name }
import ./refusal { Refusal }
import ./scene { Scene }
import ./stage { Revision }
import ./state { State }

// If it names no scene, that's the latest revision of the stage.
pub data Source { session: Name?, recorded: Name?, revision: Revision? }
  where [session is none, recorded is none, revision is none].count(is_absent => not is_absent)
      <= 1, "can only have one of session, take and revision"

pub Source is Json { recorded as "take" }

// Two views with the same stamp have the same scene.
pub data View { scene: Scene, stamp: Text }

// `stamp` is that of an earlier page, so that the stage's pages all come from one revision.
pub fn choose(state: State, artist: Str, source: Source, stamp: Str? = none) -> View {
  if source.session is some(name) { return of_session(state, artist, name) }
  if source.recorded is some(name) {
    return View { scene: state.take_scene(name), stamp: "take:{name}" }
  }

  pinned = stamp.map(text => text.parse_digits(10)) else none
  revision = source.revision else pinned else state.stage.latest
  if revision > state.stage.latest { fail Refusal(:missing, "there's no revision {revision}") }
  View { scene: state.stage_scene(revision), stamp: "{revision}" }
}

pub fn of_session(state: State, artist: Str, name: Name) -> View {
  session = state.session((artist, name))
  View {
    scene: state.session_scene(session),
    stamp: "{session.revision}.{Int(session.layer)}.{session.writes}",
  }
}
