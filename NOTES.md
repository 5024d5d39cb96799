# Notes

## Open questions
There are none.

## Rules that must always hold
1. Moving an object to a new parent leaves it where it was in the world, within the tolerance.
2. No object is ever its own ancestor, or has a parent or a prop that's missing, in any session,
   revision or take.
3. Every property comes from the strongest layer that sets it.
4. A take returns exactly the same objects and values forever, whatever then happens to its session,
   and even if an earlier build recorded it. It shows nothing of a layer but what that held at the
   moment, even in a cursor.
5. Nobody else sees or changes my layer, until I commit it or record a take of it. No reply to them
   depends on my sessions, apart from the memory and disk that we share.
6. A commit publishes exactly what its session sees once it's synced. It's saved whole or not at
   all, even if it removes a group of any size, and it's kept once it's confirmed.
7. A sync or a commit never overwrites someone else's work unless I force it, and its conflict
   counts every object and prop on which force would.
8. Rounding alone never makes the same move conflict with itself, if the object was in the session's
   revision. Objects that two layers both add are compared exactly, even if both were then moved.
9. The pages of a `diff` have everything that differs, and those of a view have every object that's
   in view, apart from rounding at its edge. They have each once, and nothing else. For the views of
   a take from an earlier build, rule 4 outranks this rule and the next.
10. Hiding an object takes it and what's under it out of a view, and nothing else. Hiding or showing
    it moves nothing, and changes no other value.
11. A restore happens whole or not at all, and changes only my own layer. After one without `names`,
    my session lists exactly what `from` lists, to the last digit, and only a lack of memory or disk
    can prevent that.
12. After a session's first take, each costs about what has changed in its layer since the one
    before. Reads don't slow down as takes pile up, and an edit that no take recorded isn't kept
    once it's replaced or its session is closed.
13. However full the server gets, every take can be read and every session can be closed, given the
    least memory in README.md. After a crash, a session is either whole or gone.

## Other rules
A *node* is an object or a prop.

### Editing
- An object can't be made an instance of another prop, except by removing it and adding it again.
- A node that a layer adds or removes can only be reverted whole. Reverting a name that the layer
  doesn't override is accepted.
- A restore doesn't cover a name that's in neither scene, so my layer's removal of one stays.
- The properties that one override sets or clears have the same quota as a node's. That's a limit on
  the layer, so a restore can pass it. Their count and their bytes are two limits, and an edit is
  `full` if it goes further over either. A node itself is never over its quota, even by a `sync`.
- A number by itself is returned with the digits that it was sent with. Those in a list are 64-bit
  floats.
- A `hidden` that an earlier build saved, and that isn't true or false, is kept and hides nothing.
  On an instance, it still covers the prop's. It doesn't stop other edits, a restore, a sync or a
  commit.

### Commits and conflicts
- A commit that changes nothing adds no revision.
- In a pose or a list, a commit publishes a change from 0 to -0, but a conflict takes them for the
  same number.
- An object's parent, position and rotation are one value to a layer, and conflict as one.
- Two layers that make the same change don't conflict. Adding or removing a node conflicts with any
  other change to it. But if one commit removes a node and adds one of the same name, kind and prop,
  that counts as an edit of the parts that differ.
- A change that has since been taken back still counts: setting a color back, or removing what was
  added, conflicts with an older layer that would undo it.
- For the same move, a parent is new if the object had another in the session's revision, whether a
  move, a restore, or a removal and an `add` changed it. After a `sync`, the layer still has that
  placement, with the committed digits.
- A move, or a restore that changes an object's parent, conflicts if others have since shifted the
  old or new parent apart from the other, as its own session sees them, so that the object would
  jump. Beside other conflicts, it's counted if it would jump once they were forced, unless it would
  then be in a cycle or under an object that's missing.
- An object goes with its new parent if such a move is forced. It does so with no conflict if the
  layer adds it, even if it was then moved, or if others move it onto a parent that the layer
  places.
- Force drops a layer's edits of a node that has been removed, or replaced by one of another kind or
  of another prop. But a forced removal or addition applies to whatever now has that name.

### Takes and revisions
- Everyone who has a token may commit, record takes and read any revision.
- A revision can't be renamed or deleted, and a take's name can be used only once.
- A session that's opened from a take is on the take's revision. Committing it publishes the take's
  overrides, and doesn't roll the stage back. It's a new session, so its first take costs its whole
  layer.
- A take pays for the whole override of each node that changed. Once about half of a layer's names
  have come or gone, one take also lists all of its names again, without their values.

### Cursors and connections
- A session's cursor is `stale` once that session is edited, commits any override, goes to a newer
  revision or is reopened. A restore is an edit even if it finds nothing to change, unless `names`
  is empty. A move to the parent that an object already has isn't one.
- The stage's pages all come from the revision of the first, so they're never `stale`.
- A closed layer's memory is free by the time of the reply. If a crash or the disk prevents that,
  it's freed at the next start or the next `close`.
- A second `hello` is `invalid`, and the connection carries on as the same artist.
- A connection is closed if its first line isn't a valid `hello`, or after a line that's too long or
  an hour of silence. It's also closed, with no reply, if memory runs out while its line arrives or
  its write is being saved.
