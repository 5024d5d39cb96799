// The requests that only read.
import json { Json }
import ./builtins
import ./cameras { Camera }
import ./diffs
import ./names { Name }
import ./nodes { Override }
import ./pages { Page, Paging }
import ./poses { Pose }
import ./protocol { accepted, Query, Viewpoint }
import ./refusal { Refusal }
import ./resolved { resolve, Resolved, resolves_to }
import ./room { Room }
import ./scene { broken_link, Scene }
import ./stage { Revision }
import ./state { State }
import ./takes { Take }
import ./views { View }
import ./worlds { Worlds }

// Returns the reply.
pub fn run(state: State, artist: Str, query: Query, room: Room) -> Text {
  // **Privacy.** A request looks up no session but its own artist's.
  claim before State.session(_, key) { key.0 == artist }
  claim before State.sessions_of(_, owner) { owner == artist }

  // No read panics at a missing parent or prop.
  claim before broken_link() { not state.is_sound() }

  match query {
    :get(it) => get(state.scene(it.source.value.id(state, artist)), it.name, room)
    :list(it) => {
      view = View(state, it.source.value.id(state, artist, it.paging.value.stamp()))
      list(view, it.paging.value, room)
    }
    :visible(it) => {
      view = View(state, it.source.value.id(state, artist, it.paging.value.stamp()))
      it.paging.value.check(view.stamp)  // The edit that made it stale may have taken the camera.
      visible(view, find_camera(view, it.camera, room), it.paging.value, room)
    }
    :diff(it) => {
      (from_stamp, to_stamp) = diffs.stamps(it.paging.value)
      before = View(state, it.from.id(state, artist, from_stamp))
      after = View(state, it.to.id(state, artist, to_stamp))
      page_reply(after.scene.revision, diffs.page(before, after, it.paging.value, room))
    }
    :layer(it) => layer(View(state, :session((artist, it.session))), it.paging.value, room)
    :sessions => sessions(state, artist)
    :takes(paging) => list_takes(state, paging, room)
  }
}

fn get(scene: Scene, name: Name, room: Room) -> Text {
  var worlds = Worlds(scene, room)
  item = resolve(edit worlds, name, scene.find(name))
  accepted().put("revision", scene.revision).put("item", item).finish()
}

fn list(view: View, paging: Paging, room: Room) -> Text {
  scene = view.scene
  var worlds = Worlds(scene, room)
  page = pages.collect(
    paging,
    view.stamp,
    room,
    last => scene.name_after(last),
    name => {
      json.encode(resolve(edit worlds, name, try scene.node(name)))
    },
  )
  page_reply(scene.revision, page)
}

fn visible(view: View, camera: Camera, paging: Paging, room: Room) -> Text {
  scene = view.scene
  var worlds = Worlds(scene, room, with_hiding: view.culling is :with_hiding)
  page = pages.collect(
    paging,
    view.stamp,
    room,
    last => scene.name_after(last),
    name => { json.encode(try look_for(edit worlds, camera, name)) },
  )
  page_reply(scene.revision, page)
}

// Returns none unless the camera's view has an object of this name.
fn look_for(edit worlds: Worlds, camera: Camera, name: Name) -> Resolved? {
  claim identical(worlds.scene, (old worlds).scene)
    and worlds.with_hiding == (old worlds).with_hiding

  // **Hiding.** A view has nothing that's hidden, or whose box is out of view.
  claim if succeeds and result is some(item) {
    resolves_to(worlds.scene, name, item)
      and not worlds.leaves_out(name)
      and is_in_view(item, camera) returns true
  }

  // It loses nothing else.
  claim if succeeds and worlds.scene.has(name) and not worlds.leaves_out(name) {
    result is not none or any item: Resolved {
      resolves_to(worlds.scene, name, item) and is_in_view(item, camera) returns false
    }
  }

  node = try worlds.scene.node(name)
  if worlds.is_hidden(name, node) { return none }
  item = resolve(edit worlds, name, node)
  if is_in_view(item, camera) { item } else { none }
}

fn is_in_view(item: Resolved, camera: Camera) -> Bool {
  world = item.world else return false
  bounds = builtins.bounds(item.properties) else return false
  camera.sees(world, bounds, builtins.scale(item.properties))
}

fn find_camera(view: View, viewpoint: Viewpoint, room: Room) -> Camera {
  scene = view.scene
  match viewpoint {
    :free(camera) => Camera(Pose(camera.position, camera.rotation), camera.lens, view.culling)
    :object(name) => {
      var worlds = Worlds(scene, room)
      item = resolve(edit worlds, name, scene.find(name))
      if item.world is some(pose) and builtins.lens(item.properties) is some(lens) {
        return Camera(pose, lens, view.culling)
      }

      fail Refusal(:invalid, "{name} isn't an object with a lens")
    }
  }
}

data LayerItem is Json { name: Name, override: Override }

fn layer(view: View, paging: Paging, room: Room) -> Text {
  scene = view.scene
  page = pages.collect(
    paging,
    view.stamp,
    room,
    last => scene.overridden_after(last),
    name => {
      json.encode(LayerItem { name, override: try scene.override(name) })
    },
  )
  page_reply(scene.revision, page)
}

fn page_reply(revision: Revision, page: Page) -> Text {
  accepted().put("revision", revision).raw_list("items", page.items).put("next", page.next).finish()
}

data SessionItem is Json { name: Name, revision: Revision }

fn sessions(state: State, artist: Str) -> Text {
  items = state.sessions_of(artist)
    .map(((name, session)) => SessionItem { name, revision: session.revision })
  accepted().put("revision", state.stage.latest).put("items", items).finish()
}

data TakeItem is Json { name: Name, revision: Revision, artist: Text, recorded_at: Moment }

fn list_takes(state: State, paging: Paging, room: Room) -> Text {
  page = pages.collect(
    paging,
    "takes",
    room,
    last => state.takes.name_after(last),
    name => {
      Take { revision, artist, recorded_at, .. } = state.takes.find(name)
      json.encode(TakeItem { name, revision, artist, recorded_at })
    },
  )
  page_reply(state.stage.latest, page)
}
