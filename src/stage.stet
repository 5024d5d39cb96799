// The scene that everyone shares, with all of its history. A commit only adds rows, so a session
// or a take can hold on to a whole scene by the number of its revision.
import server/store
import ./names { Name }
import ./nodes { Node }

// Revision 0 is the empty stage.
pub type Revision = Int where it >= 0

// What a node became at some revision. It's none if the node was removed.
data Version { node: Node? }

data Links { parent: store.Index<Name>, prop: store.Index<Name> }

Links is store.Indexes<(Name, Revision), Version> {
  fn add_keys(edit self, _key: (Name, Revision), version: Version) {
    node = version.node else return
    if node.parent() is some(parent) { @parent.add(parent) }
    if node.prop is some(prop) { @prop.add(prop) }
  }
}

pub type Stage {
  pub readonly latest: Revision = 0,
  versions: store.Table<(Name, Revision), Version, store.InMemory, Links> = store.Table(),
}

pub Stage is store.Tables

pub fn Stage.new() -> Stage { Stage {} }

pub fn Stage.node(self, name: Name, revision: Revision) -> Node? {
  var earlier = @versions.all().under(name).through((name, revision)).reversed()
  (try earlier.next()).value().node
}

// Steps through every name that any revision has had. With none, it returns the first.
pub fn Stage.name_after(self, last: Name?) -> Name? {
  var later = @versions.all()
  if last is some(name) { later = later.after(name) }
  (try later.next()).key().0
}

// Adds a revision, in which each of these nodes is replaced or removed.
pub fn Stage.add_revision(edit self, nodes: [(Name, Node?)]) {
  @latest += 1
  for (name, node) in nodes { @versions.insert((name, @latest), Version { node }) }
}

// Returns the names that have been children of this one in any revision, some more than once.
pub fn Stage.possible_children(self, parent: Name) -> List<Name> {
  @versions.all_with_key(it => it.parent, parent).keys().map(((name, _)) => name)
}

// The same, for the instances of a prop.
pub fn Stage.possible_instances(self, prop: Name) -> List<Name> {
  @versions.all_with_key(it => it.prop, prop).keys().map(((name, _)) => name)
}

// Returns whether every revision that `before` had is as it was.
pub fn Stage.keeps_history_of(self, before: Stage) -> Bool {
  @latest >= before.latest
    and @versions.all_changes(before.versions, ((_, revision), _, _) => revision > before.latest)
}
