// Brings a session up to the latest revision, and publishes what it then sees.
part of state

// Puts a session's layer on the latest revision. With `force`, the layer wins each conflict, except
// that its changes to nodes that have since been removed or replaced are dropped.
pub fn State.sync(edit self, key: SessionKey, force: Bool) {
  claim if succeeds { @follows_from(old self, :session(key)) }
  claim if succeeds { @sessions.row(key)?.revision == @stage.latest }
  claim identical(@stage, old @stage)
  claim if succeeds { @has_merged(old self, key, force) }

  if @session(key).revision == @stage.latest { return }
  @adopt_committed_digits(key)
  @rebase(key, force)
}

// Gives each move that others have made too the digits that they committed, so that it's exactly
// the same change.
fn State.adopt_committed_digits(edit self, key: SessionKey) {
  claim if succeeds { @follows_from(old self, :session(key)) }
  claim if succeeds { @has_adopted_committed_digits(old self, key) }
  claim identical(@stage, old @stage) and identical(@sessions, old @sessions)

  session = @session(key)
  changes = @session_layers.names(session.layer)
    .filter_map(name => same_moves.with_their_digits(@session_scene(session), @stage.latest, name))
  @put_overrides(session.layer, changes)
  proof edited_session_is_sound(old self, self, key, like: :session(key))
}

// Puts the layer on the latest revision, comparing all poses exactly.
fn State.rebase(edit self, key: SessionKey, force: Bool) {
  claim if succeeds { @follows_from(old self, :session(key)) }
  claim if succeeds { @sessions.row(key)?.revision == @stage.latest }
  claim identical(@stage, old @stage)
  claim if succeeds { @has_rebased(old self, key, force) }
  claim if fails Refusal(refusal) { (old self).reports_all_losses(key, refusal) }

  session = @session(key)
  synced = Session { ..session, revision: @stage.latest }
  names = @session_layers.names(session.layer)
  survey = if force {
    Survey { since: session.revision }  // It has nothing to object to.
  } else {
    conflicts.survey(@session_scene(session), @session_scene(synced), names)
  }

  @drop_orphans(session, names)
  survey.check(@session_scene(synced), names)
  @sessions.put(key, synced)
  proof edited_session_is_sound(old self, self, key, like: :revision(synced.revision))
}

// Takes away the layer's patches of nodes that the latest revision no longer has.
fn State.drop_orphans(edit self, session: Session, names: [Name]) {
  claim @session_layers.differs_only_in((old self).session_layers, session.layer)
  claim every name: Name {
    saw = (old self).session_scene(session)
    is_dropped = names.has(name) and clashes.is_orphan(saw, saw.stage_at(@stage.latest), name)
    identical(
      @session_layers.row(session.layer, name),
      if is_dropped { none } else { saw.override_of(name) },
    )
  }

  (from, to) =
    (@session_scene(session), @session_scene(Session { ..session, revision: @stage.latest }))
  orphans = names.filter(name => clashes.is_orphaned(from, to, name))
  @put_overrides(session.layer, orphans.map(name => Edit { name, override: none }))
}

// Makes the scene that a session sees, once it's synced, the latest revision. The session carries
// on from there with an empty layer.
pub fn State.commit(edit self, key: SessionKey, force: Bool) {
  claim if succeeds { @follows_from(old self, :session(key)) }
  claim if succeeds and (old self).is_sound() { @has_committed(old self, key, force) }

  @sync(key, force)
  @publish(key)
}

fn State.publish(edit self, key: SessionKey) {
  proved require @sessions.row(key)?.revision == @stage.latest
  claim if succeeds { @follows_from(old self, :session(key)) }
  claim if succeeds and (old self).is_sound() { @has_published(old self, key) }

  session = @session(key)
  changed = @session_scene(session).differences()
  if not changed.is_empty() { @stage.add_revision(changed) }
  writes = session.writes + if @session_layers.size(session.layer) > 0 { 1 } else { 0 }
  @session_layers.clear(session.layer)
  emptied = Session { ..session, revision: @stage.latest, writes }
  @sessions.put(key, emptied)

  proof if (old self).is_sound() {
    spec was = (old self).session_scene(session)
    spec latest = Scene { ..@session_scene(emptied), layer: none }
    prove (old self).scene_of(:session(key)) is some(scene) and tree.is_sound(scene)
    prove latest.looks_like(was)
    tree.stays_sound(was, latest)
    tree.stays_sound(was, @session_scene(emptied))
    stays_sound(old self, self, :session(key))
  }
}
