// The requests that write. Each edits a draft of the State, which is discarded if it's refused.
import ./edits { Edit }
import ./protocol { accepted, Command }
import ./refusal { Refusal }
import ./scene { Scene }
import ./state { SessionKey, State }

// Returns the reply.
pub fn run(edit state: State, artist: Str, command: Command) -> Text {
  match command {
    :open(it) => {
      state.open_session((artist, it.session))
      latest_revision(state)
    }
    :close(it) => {
      state.close_session((artist, it.session))
      accepted().finish()
    }
    :add(it) => edit_layer(edit state, (artist, it.session), scene => edits.add(scene, it.objects))
    :define(it) => edit_layer(edit state, (artist, it.session), scene => [
      edits.define(scene, it.name, it.properties),
    ])
    :set(it) => edit_layer(edit state, (artist, it.session), scene => [
      edits.set(scene, it.name, it.properties),
    ])
    :place(it) => edit_layer(edit state, (artist, it.session), scene => [
      edits.place(scene, it.name, it.position, it.rotation),
    ])
    :move(it) => edit_layer(edit state, (artist, it.session), scene => [
      edits.move(scene, it.name, it.parent else panic("a Move has a parent")),
    ])
    :remove(it) =>
      edit_layer(edit state, (artist, it.session), scene => edits.remove(scene, it.name))
    :revert(it) => edit_layer(edit state, (artist, it.session), scene => {
      Set.of(it.names).keys().map(name => edits.revert(scene, name, it.only))
    })
    :sync(it) => {
      state.sync((artist, it.session), it.force)
      latest_revision(state)
    }
    :commit(it) => {
      state.commit((artist, it.session), it.force)
      latest_revision(state)
    }
  }
}

fn latest_revision(state: State) -> Text { accepted().put("revision", state.stage.latest).finish() }

fn edit_layer(
  edit state: State,
  key: SessionKey,
  plan: fn(Scene) -> List<Edit> fails Refusal,
) -> Text {
  changes = plan(state.session_scene(state.session(key)))
  state.write(key, changes)
  accepted().finish()
}
