// The requests that only read.
import ./protocol { accepted, Query }
import ./scene { Worlds }
import ./state { State }

// Returns the reply.
pub fn run(state: State, artist: Str, query: Query) -> Text {
  match query {
    :get(get) => {
      scene = state.session_scene(state.session((artist, get.session)))
      var worlds = Worlds(scene)
      accepted().put("item", worlds.resolve(get.name, scene.find(get.name))).finish()
    }
  }
}
