// The stored data, and the rules that every change to it has to follow.
part soundness, syncing

import server/saved_state
import server/store
import ./catalogs { Series }
import ./clashes
import ./conflicts { Survey }
import ./edits { Edit }
import ./layers { LayerId, Layers }
import ./names { Name }
import ./properties { Changes }
import ./refusal { Refusal }
import ./restores
import ./same_moves
import ./scene { nothing_is_within, Scene }
import ./stage { Revision, Stage }
import ./takes { Takes }
import ./tree

const max_sessions_per_artist = 32

// Other writers wait while a layer is committed. Removals are small and don't count, so that a
// group of any size can go at once.
const max_overrides_per_layer = 10_000

// An artist and the name of one of their sessions. The artist comes from the connection's token,
// and never from a request, so nobody can even name another artist's session.
pub type SessionKey = (Text, Name)

// `number` and `writes` let a reader of pages tell when a session has been reopened or edited.
pub data Session {
  revision: Revision,
  layer: LayerId,   // This counts everyone's sessions, so it has to stay out of replies.
  number: Int = 0,  // How many sessions its artist had opened, with this one.
  writes: Int = 0,
  series: Series? = none,  // The takes that its next one can share with.
}

pub type State {
  pub readonly stage: Stage = Stage(),
  pub readonly takes: Takes = Takes(),
  sessions: store.Table<SessionKey, Session> = store.Table(),
  session_layers: Layers = Layers(),
  layers_made: Int = 0,
  sessions_opened: store.Table<Text, Int> = store.Table(),  // By artist.
}

pub State is store.Tables

pub const database = saved_state.Database<State>.new()

pub State is saved_state.Stored {
  // This runs after every change, and nothing is saved if a rule is broken.
  fn rules(before: State, after: State, edit tx: saved_state.Tx) {
    kept_history =
      tx.keeps_rule("a revision never changes", after.stage.keeps_history_of(before.stage))
    proved require kept_history

    kept_takes = tx.keeps_rule("a take never changes", after.takes.keeps_all_of(before.takes))
    proved require kept_takes

    // These two never run. They're proved of every change, whoever makes it.
    proved require if before.is_sound() { after.is_sound() }
    proved require if before.is_sound() { after.keeps_takes_of(before) }
  }
}

pub fn State.new() -> State { State {} }

fn State.new_layer_id(edit self) -> LayerId {
  @layers_made += 1
  LayerId(@layers_made)
}

// ## Scenes

pub type SceneId = revision(Revision) | session(SessionKey) | recorded(Name)

pub fn State.scene(self, id: SceneId) -> Scene {
  from self
  claim if succeeds { identical(@scene_of(id), some(result)) } else { @scene_of(id) is none }

  match id {
    :revision(revision) => {
      if revision > @stage.latest { fail Refusal(:missing, "there's no revision {revision}") }
      Scene { stage: @stage, revision, layers: @session_layers, layer: none }
    }
    :session(key) => @session_scene(@session(key))
    :recorded(name) => @takes.scene(name, @stage)
  }
}

fn State.session_scene(self, session: Session) -> Scene {
  from self

  Scene { stage: @stage, revision: session.revision, layers: @session_layers, layer: session.layer }
}

pub fn State.record(edit self, name: Name, source: SceneId, artist: Str, now: Moment) {
  claim if succeeds { @has_copied(old self, source, :recorded(name)) }

  match source {
    :revision(_) => @takes.record_revision(name, @scene(source).revision, artist, now)
    :recorded(original) => @takes.record_take(name, original, artist, now)
    :session(key) => {
      session = @session(key)
      overrides = @session_scene(session).overrides()
      series = @takes.record_layer(name, session.revision, overrides, session.series, artist, now)
      @sessions.put(key, Session { ..session, series })
    }
  }

  proof copied_scene_is_sound(old self, self, source, :recorded(name))
}

// ## Sessions

// The session begins with the same scene as `source`.
pub fn State.open_session(edit self, key: SessionKey, source: SceneId) {
  claim if succeeds { @has_copied(old self, source, :session(key)) }

  (artist, name) = key
  if @sessions.has(key) { fail Refusal(:exists, "you already have a session {name}") }
  if @sessions.count_under(artist) >= max_sessions_per_artist {
    fail Refusal(:full, "you already have {max_sessions_per_artist} sessions")
  }

  scene = @scene(source)
  (revision, overrides) = (scene.revision, scene.overrides())
  layer = @new_layer_id()
  @session_layers.put_all(layer, overrides)
  number = (@sessions_opened.get(artist) else 0) + 1
  @sessions_opened.put(artist, number)
  @sessions.insert(key, Session { revision, layer, number })
  proof copied_scene_is_sound(old self, self, source, :session(key))
}

// Discards whatever the session hasn't committed. Its layer is left for `sweep` to free.
pub fn State.close_session(edit self, key: SessionKey) {
  claim if succeeds { @follows_from(old self, :session(key)) }

  _ = @session(key)  // It has to be open.
  @sessions.remove(key)
}

// Returns a layer that still has overrides, though its session has been closed.
pub fn State.closed_layer(self) -> LayerId? {
  claim every key: SessionKey { result is none or @sessions.row(key)?.layer != result }

  in_use = Set.of(@sessions.all().values().map(session => session.layer))
  var layer = try @session_layers.layer_after(none)
  while in_use.has(layer) { layer = try @session_layers.layer_after(layer) }
  layer
}

// Frees at most `count` of the overrides that closed sessions have left.
pub fn State.sweep(edit self, count: Int) {
  claim @follows_from(old self, edited: none)

  @session_layers.shrink(@closed_layer() else return, count)
  proof if (old self).is_sound() { stays_sound(old self, self, edited: none) }
}

pub fn State.session(self, key: SessionKey) -> Session {
  @sessions.get(key) else fail Refusal(:missing, "you have no session {key.1}")
}

pub fn State.sessions_of(self, artist: Str) -> List<(Name, Session)> {
  @sessions.all().under(artist).map(row => (row.key().1, row.value()))
}

// Every edit but a restore goes through here. If it fails, the State has to be discarded.
pub fn State.write(edit self, key: SessionKey, changes: [Edit]) {
  claim if succeeds { @follows_from(old self, :session(key)) }
  claim if succeeds and changes is [only] { @has_written(old self, key, only) }

  session = @session(key)
  for change in changes { change.check_quota(@session_scene(session)) }

  // A restore may have left the layer over its limit.
  max_size = max(max_overrides_per_layer, @session_layers.size_without_removals(session.layer))
  @put_edits(key, changes)
  if @session_layers.size_without_removals(session.layer) > max_size {
    fail Refusal(:full, "a layer has room for {max_overrides_per_layer} objects and props")
  }

  tree.check(@session_scene(session), changes.map(change => change.name))
  proof edited_session_is_sound(old self, self, key, like: :session(key))
}

// Gives a session the objects and props of `source`, or just `names` and what's under them. No
// limit on a layer applies. If it fails, the State has to be discarded.
pub fn State.restore(edit self, key: SessionKey, source: SceneId, names: List<Name>?) {
  claim if succeeds { @follows_from(old self, :session(key)) }
  claim if succeeds { @has_restored(old self, key, source, names) }
  claim if names is none {
    fails == ((old self).scene_of(:session(key)) is none or (old self).scene_of(source) is none)
  }

  session = @session(key)
  changes = restores.plan(@session_scene(session), @scene(source), names)
  if names is some(roots) and roots.is_empty() {
    proof nothing_is_within(@session_scene(session), roots)
    proof if @scene_of(source) is some(from) { nothing_is_within(from, roots) }
    return
  }

  @put_edits(key, changes)
  proof if (old self).scene_of(source) is some(from) {
    spec saw = (old self).session_scene(session)
    spec sees = @session_scene(session)
    prove every name: Name {
      if restores.covers(saw, from, names, name) {
        restores.is_just_enough(sees.override_of(name), saw, from, name)
      } else {
        identical(sees.override_of(name), saw.override_of(name))
      }
    }

    restores.is_enough(saw, sees, from)
  }

  // The whole of `source` is sound, but a part of it may not fit the rest of the session.
  if names is not none {
    tree.check(@session_scene(session), changes.map(change => change.name))
  }

  proof edited_session_is_sound(
    old self,
    self,
    key,
    like: if names is none { source } else { :session(key) },
  )
}

// It's up to the caller to see that the tree is still sound.
fn State.put_edits(edit self, key: SessionKey, changes: [Edit]) {
  session = @session(key)
  @put_overrides(session.layer, changes)
  @sessions.put(key, Session { ..session, writes: session.writes + 1 })
}

fn State.put_overrides(edit self, layer: LayerId, changes: [Edit]) {
  claim @session_layers.differs_only_in((old self).session_layers, layer)
  claim @has_put(old self, layer, changes)

  for at, change in changes {
    invariant @has_put(old self, layer, changes[..at])

    @session_layers.put(layer, change.name, change.override)
  }
}
