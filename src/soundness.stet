// What's true of every State that the server can reach, and what each change leaves alone. Nothing
// here runs.
part of state

// What `State.scene` returns, or none where that fails.
pub spec fn State.scene_of(self, id: SceneId) -> Scene? {
  match id {
    :revision(revision) => if revision <= @stage.latest {
      Scene { stage: @stage, revision, layers: @session_layers, layer: none }
    } else {
      none
    }
    :session(key) => if @sessions.row(key) is some(session) {
      @session_scene(session)
    } else {
      none
    }
    :recorded(name) => if @takes.row(name) is some(found) {
      @takes.scene_for(found, @stage)
    } else {
      none
    }
  }
}

// **Trees.** No revision, session or take has a cycle, or a parent or a prop that's missing.
pub spec fn State.is_sound(self) -> Bool {
  @is_tidy() and every id: SceneId {
    if @scene_of(id) is some(scene) { tree.is_sound(scene) }
  }
}

// Each session and take has a revision that exists, and a layer that's its alone.
spec fn State.is_tidy(self) -> Bool {
  @stage.ends_at_latest()
    and @takes.is_tidy(@stage.latest)
    and (every layer: LayerId {
      Int(layer) <= @layers_made or @session_layers.is_empty(layer)
    })
    and every key: SessionKey {
      if @sessions.row(key) is some(session) {
        session.revision <= @stage.latest
          and Int(session.layer) <= @layers_made
          and every other: SessionKey {
            other == key or @sessions.row(other)?.layer != session.layer
          }
      }
    }
}

// Every scene that `before` had is still the same, apart from `edited`.
pub spec fn State.keeps_scenes_of(self, before: State, edited: SceneId?) -> Bool {
  every id: SceneId {
    if id != edited and before.scene_of(id) is some(was) {
      @scene_of(id) is some(now) and now.is_same_as(was)
    }
  }
}

// **Takes.** Each has the same scene as before.
spec fn State.keeps_takes_of(self, before: State) -> Bool {
  every name: Name {
    if before.scene_of(:recorded(name)) is some(was) {
      @scene_of(:recorded(name)) is some(now) and now.is_same_as(was)
    }
  }
}

// **Privacy.** A request changes no revision, no take, and no session of another artist.
pub spec fn State.keeps_others_work(self, before: State, artist: Str) -> Bool {
  every id: SceneId {
    if before.scene_of(id) is some(was) and not (id is :session(key) and key.0 == artist) {
      @scene_of(id) is some(now) and now.is_same_as(was)
    }
  }
}

// What each change claims of itself. `edited` is the one scene that it may alter, if there is one.
pub spec fn State.follows_from(self, before: State, edited: SceneId?) -> Bool {
  if before.is_sound() { @is_sound() and @keeps_scenes_of(before, edited) }
}

pub proof fn new_state_is_sound() { claim State {}.is_sound() }

// So a change only has to answer for the scenes that it edits or adds.
proof fn stays_sound(before: State, after: State, edited: SceneId?) {
  require before.is_sound(), after.is_tidy(), after.keeps_scenes_of(before, edited)
  require every id: SceneId {
    if (id == edited or before.scene_of(id) is none) and after.scene_of(id) is some(scene) {
      tree.is_sound(scene)
    }
  }

  claim after.is_sound()

  prove every id: SceneId {
    if after.scene_of(id) is some(scene) { tree.is_sound(scene) }
  }
}

// A change to one session keeps the State sound, if each of the session's nodes was checked, or has
// the links that it had in the scene `like`.
proof fn edited_session_is_sound(before: State, after: State, key: SessionKey, like: SceneId) {
  require if before.is_sound() { after.is_tidy() }
  require if before.is_sound() { after.keeps_scenes_of(before, :session(key)) }
  require every id: SceneId {
    before.scene_of(id) is not none or after.scene_of(id) is none
  }

  require if before.is_sound() {
    before.scene_of(like) is some(was)
      and after.scene_of(:session(key)) is some(now)
      and every name: Name {
        tree.has_same_links(was, now, name) or tree.is_checked(now, name)
      }
  }

  claim after.follows_from(before, :session(key))

  if before.is_sound()
      and before.scene_of(like) is some(was)
      and after.scene_of(:session(key)) is some(now) {
    tree.stays_sound(was, now)
    stays_sound(before, after, :session(key))
  }
}

// ## Copying a scene

// What recording a take or opening a session claims of itself.
pub spec fn State.has_copied(self, before: State, source: SceneId, added: SceneId) -> Bool {
  before.scene_of(added) is none
    and @follows_from(before, added)
    and if before.is_sound() { @has_scene_like(added, before, source) }
}

spec fn State.has_scene_like(self, id: SceneId, before: State, source: SceneId) -> Bool {
  @scene_of(id) is some(now) and before.scene_of(source) is some(was) and now.is_copy_of(was)
}

proof fn copied_scene_is_sound(before: State, after: State, source: SceneId, added: SceneId) {
  require if before.is_sound() { after.is_tidy() }
  require if before.is_sound() { after.keeps_scenes_of(before, added) }
  require if before.is_sound() { after.has_scene_like(added, before, source) }
  require every id: SceneId {
    id == added or before.scene_of(id) is not none or after.scene_of(id) is none
  }

  claim after.follows_from(before, added)

  if before.is_sound()
      and before.scene_of(source) is some(was)
      and after.scene_of(added) is some(now) {
    tree.stays_sound(was, now)
    stays_sound(before, after, added)
  }
}

// ## Syncing and committing

// **Syncing.** The session sees its layer on what was the latest revision. Force drops its patches
// of nodes that are gone, and without force it has all that others have committed. A move that they
// have made too has their digits.
pub spec fn State.has_merged(self, before: State, key: SessionKey, force: Bool) -> Bool {
  saw = before.scene_of(:session(key)) else return false
  sees = @scene_of(:session(key)) else return false
  mine = Scene { ..saw, revision: before.stage.latest }
  theirs = mine.without_layer()
  every name: Name {
    (if force and clashes.is_orphan(saw, mine, name) {
      sees.has_node_like(theirs, name)
    } else if same_moves.is_same_move(saw, theirs, name) {
      identical(sees.placement_of(name), theirs.placement_of(name))
        and same_moves.differs_only_in_placement(sees, mine, name)
    } else {
      sees.has_node_like(mine, name)
    }) and (force or clashes.keeps_work_since(sees, saw.revision, theirs, name))
  }
}

// The layer is as it was, except that each move that others have made too has their digits.
spec fn State.has_adopted_committed_digits(self, before: State, key: SessionKey) -> Bool {
  saw = before.scene_of(:session(key)) else return false
  sees = @scene_of(:session(key)) else return false
  theirs = saw.stage_at(before.stage.latest)
  every name: Name {
    if same_moves.is_same_move(saw, theirs, name) {
      same_moves.has_their_digits(sees.override_of(name), saw, theirs, name)
    } else {
      identical(sees.override_of(name), saw.override_of(name))
    }
  }
}

// The session is on what was the latest revision, with the same overrides apart from its orphans.
// Without force, it had no orphans, and undoes nobody's work.
spec fn State.has_rebased(self, before: State, key: SessionKey, force: Bool) -> Bool {
  saw = before.scene_of(:session(key)) else return false
  sees = @scene_of(:session(key)) else return false
  theirs = saw.stage_at(before.stage.latest)
  sees.revision == theirs.revision and every name: Name {
    (if clashes.is_orphan(saw, theirs, name) {
      force and sees.override_of(name) is none
    } else {
      identical(sees.override_of(name), saw.override_of(name))
    }) and (force or clashes.keeps_work_since(sees, saw.revision, theirs, name))
  }
}

// **Conflicts.** If this is one, the layer would undo nobody's work on a node that it leaves out.
pub spec fn State.reports_all_losses(self, key: SessionKey, refusal: Refusal) -> Bool {
  if refusal.reason is not :conflict { return true }
  saw = @scene_of(:session(key)) else return false
  mine = Scene { ..saw, revision: @stage.latest }
  every name: Name {
    refusal.conflicts.has(name)
      or clashes.keeps_work_since(mine, saw.revision, mine.without_layer(), name)
  }
}

// **Commits.** The session is synced, and the latest revision is what it then sees. If it was
// already on the latest revision, that's exactly what it saw before.
pub spec fn State.has_committed(self, before: State, key: SessionKey, force: Bool) -> Bool {
  saw = before.scene_of(:session(key)) else return false
  sees = @scene_of(:session(key)) else return false
  latest = @scene_of(:revision(@stage.latest)) else return false
  @has_merged(before, key, force)
    and sees.is_same_as(latest)
    and if saw.revision == before.stage.latest { latest.looks_like(saw) }
}

// The latest revision has exactly what the session saw, and so does the session.
spec fn State.has_published(self, before: State, key: SessionKey) -> Bool {
  before.scene_of(:session(key)) is some(saw)
    and @scene_of(:revision(@stage.latest)) is some(latest)
    and latest.looks_like(saw)
    and @scene_of(:session(key)) is some(sees)
    and sees.is_same_as(latest)
}

// ## Edits

// The layer has each of these edits, and its other overrides are as they were.
spec fn State.has_put(self, before: State, layer: LayerId, changes: [Edit]) -> Bool {
  every name: Name {
    (any change in changes {
      change.name == name and identical(@session_layers.row(layer, name), change.override)
    })
      or ((every change in changes { change.name != name })
        and identical(@session_layers.row(layer, name), before.session_layers.row(layer, name)))
  }
}

// The session's layer has this edit, and its scene is otherwise as it was.
pub spec fn State.has_written(self, before: State, key: SessionKey, change: Edit) -> Bool {
  saw = before.scene_of(:session(key)) else return false
  sees = @scene_of(:session(key)) else return false
  identical(@stage, before.stage) and sees.revision == saw.revision and every name: Name {
    identical(
      sees.override_of(name),
      if name == change.name { change.override } else { saw.override_of(name) },
    )
  }
}

// A `set`, such as one that hides or shows an object, moves nothing and changes no other value.
pub spec fn State.has_set(
  self,
  before: State,
  key: SessionKey,
  name: Name,
  changes: Changes,
) -> Bool {
  saw = before.scene_of(:session(key)) else return false
  sees = @scene_of(:session(key)) else return false
  sees.has(name)
    and sees.prop_of(name) == saw.prop_of(name)
    and identical(sees.placement_of(name), saw.placement_of(name))
    and (every property: Name {
      wanted = if changes.has(property) { changes[property] } else { saw.own_value(name, property) }
      identical(sees.own_value(name, property), wanted)
    })
    and every other: Name { other == name or sees.has_node_like(saw, other) }
}

pub spec fn State.has_moved(
  self,
  before: State,
  key: SessionKey,
  name: Name,
  parent: Name?,
) -> Bool {
  saw = before.scene_of(:session(key)) else return false
  sees = @scene_of(:session(key)) else return false
  if saw.has_object(name) and saw.parent_of(name) == parent {
    identical(self, before)
  } else {
    sees.has_moved(saw, name, parent)
  }
}

// **Restores.** What it covers is as in `source`, by no more of an override than that takes. The
// session has the same revision, and the rest of its layer is as it was.
pub spec fn State.has_restored(
  self,
  before: State,
  key: SessionKey,
  source: SceneId,
  names: List<Name>?,
) -> Bool {
  saw = before.scene_of(:session(key)) else return false
  sees = @scene_of(:session(key)) else return false
  from = before.scene_of(source) else return false
  sees.revision == saw.revision
    and (if names is none { sees.looks_like(from) })
    and every name: Name {
      if restores.covers(saw, from, names, name) {
        sees.has_node_like(from, name)
          and restores.is_just_enough(sees.override_of(name), saw, from, name)
      } else {
        sees.has_node_like(saw, name) and identical(sees.override_of(name), saw.override_of(name))
      }
    }
}
