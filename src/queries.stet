// The requests that only read.
import json { Json }
import ./builtins
import ./cameras { Camera }
import ./names { Name }
import ./nodes { Override }
import ./pages { Page, Paging }
import ./poses { Pose }
import ./protocol { accepted, Query, Source, Viewpoint }
import ./refusal { Refusal }
import ./scene { Resolved, Scene, Worlds }
import ./stage { Revision }
import ./state { State }

// Returns the reply.
pub fn run(state: State, artist: Str, query: Query) -> Text {
  match query {
    :get(it) => get(choose(state, artist, it.source.value, none).scene, it.name)
    :list(it) => {
      view = choose(state, artist, it.source.value, it.paging.value.stamp())
      list(view, it.paging.value)
    }
    :visible(it) => {
      view = choose(state, artist, it.source.value, it.paging.value.stamp())
      visible(view, find_camera(view.scene, it.camera), it.paging.value)
    }
    :layer(it) => layer(session_view(state, artist, it.session), it.paging.value)
    :sessions => sessions(state, artist)
  }
}

// ## Choosing a scene

// Two views with the same stamp have the same scene.
data View { scene: Scene, stamp: Text }

// `stamp` is that of an earlier page, so that the stage's pages all come from one revision.
fn choose(state: State, artist: Str, source: Source, stamp: Str?) -> View {
  if source.session is some(name) { return session_view(state, artist, name) }

  pinned = stamp.map(text => text.parse_digits(10)) else none
  revision = source.revision else pinned else state.stage.latest
  if revision > state.stage.latest { fail Refusal(:missing, "there's no revision {revision}") }
  View { scene: state.stage_scene(revision), stamp: "{revision}" }
}

fn session_view(state: State, artist: Str, name: Name) -> View {
  session = state.session((artist, name))
  View {
    scene: state.session_scene(session),
    stamp: "{session.revision}.{Int(session.layer)}.{session.writes}",
  }
}

// ## Replies

fn get(scene: Scene, name: Name) -> Text {
  var worlds = Worlds(scene)
  item = worlds.resolve(name, scene.find(name))
  accepted().put("revision", scene.revision).put("item", item).finish()
}

fn list(view: View, paging: Paging) -> Text {
  scene = view.scene
  var worlds = Worlds(scene)
  page = pages.collect(
    paging,
    view.stamp,
    last => scene.name_after(last),
    name => { json.encode(worlds.resolve(name, try scene.node(name))) },
  )
  page_reply(scene.revision, page)
}

fn visible(view: View, camera: Camera, paging: Paging) -> Text {
  scene = view.scene
  var worlds = Worlds(scene)
  page = pages.collect(
    paging,
    view.stamp,
    last => scene.name_after(last),
    name => {
      item = worlds.resolve(name, try scene.node(name))
      if is_in_view(item, camera) { json.encode(item) } else { none }
    },
  )
  page_reply(scene.revision, page)
}

fn is_in_view(item: Resolved, camera: Camera) -> Bool {
  world = item.world else return false
  bounds = builtins.bounds(item.properties) else return false
  camera.sees(world, bounds, builtins.scale(item.properties))
}

fn find_camera(scene: Scene, viewpoint: Viewpoint) -> Camera {
  match viewpoint {
    :free(camera) => Camera(Pose(camera.position, camera.rotation), camera.lens)
    :object(name) => {
      var worlds = Worlds(scene)
      item = worlds.resolve(name, scene.find(name))
      if item.world is some(pose) and builtins.lens(item.properties) is some(lens) {
        return Camera(pose, lens)
      }

      fail Refusal(:invalid, "{name} isn't an object with a lens")
    }
  }
}

data LayerItem is Json { name: Name, override: Override }

fn layer(view: View, paging: Paging) -> Text {
  scene = view.scene
  page = pages.collect(
    paging,
    view.stamp,
    last => scene.overridden_after(last),
    name => {
      json.encode(LayerItem { name, override: try scene.override(name) })
    },
  )
  page_reply(scene.revision, page)
}

fn page_reply(revision: Revision, page: Page) -> Text {
  accepted().put("revision", revision).raw_list("items", page.items).put("next", page.next).finish()
}

data SessionItem is Json { name: Name, revision: Revision }

fn sessions(state: State, artist: Str) -> Text {
  items = state.sessions_of(artist)
    .map(((name, session)) => SessionItem { name, revision: session.revision })
  accepted().put("revision", state.stage.latest).put("items", items).finish()
}
