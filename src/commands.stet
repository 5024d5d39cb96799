// The requests that write. Each edits a draft of the State, which is discarded if it's refused.
import ./edits { Edit }
import ./names { Name }
import ./properties { Changes }
import ./protocol { accepted, Command, SessionCommand }
import ./refusal { Refusal }
import ./scene { checked_move_stays, Scene }
import ./stage { Revision }
import ./state { SceneId, SessionKey, State }

// Returns the reply. The claims read each session's name from its request, and so they also check
// `SessionCommand.session`.
pub fn run(edit state: State, artist: Str, command: Command, now: Moment) -> Text {
  claim if succeeds and (old state).is_sound() {
    state.is_sound() and state.keeps_others_work(old state, artist)
  }

  claim if succeeds and (old state).is_sound() and command is :in_session(:commit(it)) {
    state.has_committed(old state, (artist, it.session), it.force)
  }

  claim if succeeds and command is :in_session(:sync(it)) {
    state.has_merged(old state, (artist, it.session), it.force)
  }

  claim if succeeds and command is :in_session(:set(it)) {
    state.has_set(old state, (artist, it.session), it.name, it.properties)
  }

  claim if succeeds and command is :in_session(:move(it)) {
    it.parent is some(parent) and state.has_moved(old state, (artist, it.session), it.name, parent)
  }

  claim if succeeds and command is :in_session(:restore(it)) {
    state.has_restored(old state, (artist, it.session), it.from.id(old state, artist), it.names)
  }

  claim if succeeds and command is :record(it) {
    state.has_copied(old state, it.source.value.id(old state, artist), :recorded(it.name))
  }

  claim if succeeds and command is :in_session(:open(it)) and it.recorded is some(name) {
    state.has_copied(old state, :recorded(name), :session((artist, it.session)))
  }

  // **Privacy.** Only a commit or a take gives out anything from a layer, and a request looks up no
  // session but its own artist's.
  claim if succeeds and command is not :in_session(:commit(_)) {
    identical(state.stage, (old state).stage)
  }

  claim if succeeds and command is not :record(_) { identical(state.takes, (old state).takes) }
  claim before State.session(_, key) { key.0 == artist }
  claim State.sessions_of never called

  match command {
    :record(it) => {
      state.record(it.name, it.source.value.id(state, artist), artist, now)
      at_revision(state.takes.find(it.name).revision)
    }
    :in_session(it) => run_in_session(edit state, (artist, it.session()), it)
  }
}

fn run_in_session(edit state: State, key: SessionKey, command: SessionCommand) -> Text {
  match command {
    :open(it) => {
      source: SceneId = if it.recorded is some(name) {
        :recorded(name)
      } else {
        :revision(state.stage.latest)
      }

      state.open_session(key, source)
      at_revision(state.session(key).revision)
    }
    :close(_) => {
      state.close_session(key)
      accepted().finish()
    }
    :add(it) => edit_layer(edit state, key, scene => edits.add(scene, it.objects))
    :define(it) =>
      edit_layer(edit state, key, scene => [edits.define(scene, it.name, it.properties)])
    :set(it) => set(edit state, key, it.name, it.properties)
    :place(it) =>
      edit_layer(edit state, key, scene => [edits.place(scene, it.name, it.position, it.rotation)])
    :move(it) => move(edit state, key, it.name, it.parent else panic("a Move has a parent"))
    :remove(it) => edit_layer(edit state, key, scene => edits.remove(scene, it.name))
    :revert(it) => edit_layer(edit state, key, scene => {
      Set.of(it.names).keys().map(name => edits.revert(scene, name, it.only))
    })
    :restore(it) => {
      state.restore(key, it.from.id(state, key.0), it.names)
      accepted().finish()
    }
    :sync(it) => {
      state.sync(key, it.force)
      at_revision(state.stage.latest)
    }
    :commit(it) => {
      state.commit(key, it.force)
      at_revision(state.stage.latest)
    }
  }
}

fn at_revision(revision: Revision) -> Text { accepted().put("revision", revision).finish() }

fn edit_layer(
  edit state: State,
  key: SessionKey,
  plan: fn(Scene) -> List<Edit> fails Refusal,
) -> Text {
  changes = plan(state.scene(:session(key)))
  state.write(key, changes)
  accepted().finish()
}

fn set(edit state: State, key: SessionKey, name: Name, changes: Changes) -> Text {
  claim if succeeds { state.follows_from(old state, :session(key)) }
  claim if succeeds { state.has_set(old state, key, name, changes) }

  change = edits.set(state.scene(:session(key)), name, changes)
  state.write(key, [change])
  accepted().finish()
}

fn move(edit state: State, key: SessionKey, name: Name, parent: Name?) -> Text {
  claim if succeeds { state.follows_from(old state, :session(key)) }
  claim if succeeds { state.has_moved(old state, key, name, parent) }

  change = edits.move(state.scene(:session(key)), name, parent) else return accepted().finish()
  spec checked = change.override?.placement()
  state.write(key, [change])
  proof if (old state).scene_of(:session(key)) is some(saw)
      and state.scene_of(:session(key)) is some(sees)
      and checked is some(placement) {
    checked_move_stays(saw, sees, name, placement)
  }

  accepted().finish()
}
