// Finds the scene that a request names.
import json { Json }
import ./cameras { Culling, current_culling }
import ./names { Name }
import ./scene { Scene }
import ./stage { Revision }
import ./state { SceneId, State }

// If it names no scene, that's the latest revision of the stage. A null is refused, since it's more
// likely a client's unset variable.
pub data Source { session: Name?, recorded: Name?, revision: Revision? }
  where [session is none, recorded is none, revision is none].count(is_absent => not is_absent)
      <= 1, "can only have one of session, take and revision"

pub Source is Json {
  recorded as "take"
  null_is_none = false
}

// `stamp` is that of an earlier page, so that the stage's pages all come from one revision.
pub fn Source.id(self, state: State, artist: Str, stamp: Str? = none) -> SceneId {
  claim (result is :session(_)) == (@session is not none)
  claim if result is :session(key) { key.0 == artist and key.1 == @session }
  claim if @recorded is some(name) { result == :recorded(name) }
  claim if @revision is some(revision) { result == :revision(revision) }
  claim if @session is none and @recorded is none and @revision is none and stamp is none {
    result == :revision(state.stage.latest)
  }

  if @session is some(name) { return :session((artist, name)) }
  if @recorded is some(name) { return :recorded(name) }

  pinned = stamp.map(text => text.parse_digits(10)) else none
  :revision(@revision else pinned else state.stage.latest)
}

// Two views with the same stamp have the same scene.
pub data View { scene: Scene, stamp: Text, culling: Culling }

pub fn View.new(state: State, id: SceneId) -> View {
  from state

  stamp: Text = match id {
    :revision(revision) => "{revision}"
    :recorded(name) => "take:{name}"
    :session(key) => {
      session = state.session(key)
      "session:{session.number}.{session.revision}.{session.writes}"
    }
  }

  culling = if id is :recorded(name) { state.takes.find(name).culling } else { current_culling }
  View { scene: state.scene(id), stamp, culling }
}
