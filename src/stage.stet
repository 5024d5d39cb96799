// The scene that everyone shares, with all of its history. A commit only adds rows, so a session
// or a take can hold on to a whole scene by the number of its revision.
import server/store
import ./names { Name }
import ./nodes { Node }

// Revision 0 is the empty stage.
pub type Revision = Int where it >= 0

// What a node became at some revision. It's none if the node was removed.
data Version { node: Node? }

data Links { parent: store.Index<Name>, prop: store.Index<Name> }

Links is store.Indexes<(Name, Revision), Version> {
  fn add_keys(edit self, _key: (Name, Revision), version: Version) {
    node = version.node else return
    if node.parent() is some(parent) { @parent.add(parent) }
    if node.prop is some(prop) { @prop.add(prop) }
  }
}

pub type Stage {
  pub readonly latest: Revision = 0,
  versions: store.Table<(Name, Revision), Version, store.InMemory, Links> = store.Table(),
}

pub Stage is store.Tables

pub fn Stage.new() -> Stage { Stage {} }

// What a node was at some revision: its last version up to then.
pub spec fn Stage.as_of(self, name: Name, revision: Int) -> Node? {
  if revision < 0 { return none }
  if @versions.row((name, revision)) is some(version) {
    version.node
  } else {
    @as_of(name, revision - 1)
  }
}

pub fn Stage.node(self, name: Name, revision: Revision) -> Node? {
  claim identical(result, @as_of(name, revision))

  for row in @versions.all().under(name).through((name, revision)).reversed() {
    invariant every at: Revision {
      if at <= revision and @versions.row((name, at)) is not none {
        _rest.rows_left().get((name, at)) is not none
      }
    }

    prove row.key().0 == name and row.key().1 <= revision
    prove every at in row.key().1 + 1..revision + 1 { @versions.row((name, at)) is none }
    proof same_across_gap(self, name, row.key().1, revision)
    return row.value().node
  }

  prove every at in 0..revision + 1 { @versions.row((name, at)) is none }
  proof same_across_gap(self, name, -1, revision)
  none
}

proof fn same_across_gap(stage: Stage, name: Name, first: Int, last: Int) {
  require -1 <= first <= last <= Int.max_value()
  require every at in first + 1..last + 1 { stage.versions.row((name, at)) is none }

  claim identical(stage.as_of(name, last), stage.as_of(name, first))

  if first < last { same_across_gap(stage, name, first, last - 1) }
}

// Returns `first`, and each later revision that changed this node.
pub fn Stage.revisions_from(self, name: Name, first: Revision) -> List<Revision> {
  claim every revision: Revision {
    revision < first or any at in result { identical(@as_of(name, at), @as_of(name, revision)) }
  }

  later = @versions.all().under(name).after((name, first)).keys().map(((_, revision)) => revision)
  revisions = [first] + later
  prove every revision: Revision {
    revision < first or any at in revisions { identical(@as_of(name, at), @as_of(name, revision)) }
  } by {
    is_as_of_one_of(self, name, first, revisions, revision)
  }

  revisions
}

proof fn is_as_of_one_of(
  stage: Stage,
  name: Name,
  first: Revision,
  revisions: [Revision],
  last: Revision,
) {
  require revisions.has(first)
  require every at: Revision {
    at <= first or stage.versions.row((name, at)) is none or revisions.has(at)
  }

  claim last < first
    or any at in revisions { identical(stage.as_of(name, at), stage.as_of(name, last)) }

  if first < last { is_as_of_one_of(stage, name, first, revisions, last - 1) }
}

// Steps through every name that any revision has had. With none, it returns the first.
pub fn Stage.name_after(self, last: Name?) -> Name? {
  var later = @versions.all()
  if last is some(name) { later = later.after(name) }
  (try later.next()).key().0
}

// Returns every name that any revision has had, some more than once.
pub fn Stage.possible_names(self) -> List<Name> {
  claim every key: (Name, Revision) { @as_of(key.0, key.1) is none or result.has(key.0) }

  @versions.all().keys().map(((name, _)) => name)
}

// Adds a revision, in which each of these nodes is replaced or removed.
pub fn Stage.add_revision(edit self, nodes: [(Name, Node?)]) {
  claim @latest == old @latest + 1 and @has_history_of(old self)
  claim every key: (Name, Revision) {
    if key.1 < @latest {
      identical(@as_of(key.0, key.1), (old self).as_of(key.0, key.1))
    }
  }

  claim if (old self).ends_at_latest() { @ends_at_latest() and @last_revision_holds(nodes) }

  @latest += 1
  for (name, node) in nodes { @versions.insert((name, @latest), Version { node }) }
}

spec fn Stage.last_revision_holds(self, nodes: [(Name, Node?)]) -> Bool {
  every name: Name {
    if @versions.row((name, @latest)) is some(version) {
      any item in nodes { item.0 == name and identical(item.1, version.node) }
    } else {
      every item in nodes { item.0 != name }
    }
  }
}

// Returns the names that have been children of this one in any revision, some more than once.
pub fn Stage.possible_children(self, parent: Name) -> List<Name> {
  claim every key: (Name, Revision) {
    if @as_of(key.0, key.1)?.placement?.parent == parent { result.has(key.0) }
  }

  @versions.all_with_key(it => it.parent, parent).keys().map(((name, _)) => name)
}

// The same, for the instances of a prop.
pub fn Stage.possible_instances(self, prop: Name) -> List<Name> {
  claim every key: (Name, Revision) {
    if @as_of(key.0, key.1)?.prop == prop { result.has(key.0) }
  }

  @versions.all_with_key(it => it.prop, prop).keys().map(((name, _)) => name)
}

pub spec fn Stage.has_history_of(self, before: Stage) -> Bool {
  @latest >= before.latest and every key: (Name, Revision) {
    key.1 > before.latest or identical(@versions.row(key), before.versions.row(key))
  }
}

// Returns whether every revision that `before` had is as it was.
pub fn Stage.keeps_history_of(self, before: Stage) -> Bool {
  @latest >= before.latest
    and @versions.all_changes(before.versions, ((_, revision), _, _) => revision > before.latest)
}

pub spec fn Stage.ends_at_latest(self) -> Bool {
  every key: (Name, Revision) { key.1 <= @latest or @versions.row(key) is none }
}
