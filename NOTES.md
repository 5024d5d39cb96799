# Notes

## Open questions
There are none.

The owner has settled these, which SPEC.md leaves open, and those in REVIEWS.md.

- **Which is stronger, a session's override of a prop, or a committed value on one instance?** The
  instance's value is. Otherwise a commit would change what its own artist sees.
- **Does a session follow other people's commits?** Not until its artist asks it to. Two layers that
  are each sound can make a cycle together, and the artist has to be there to settle that.
- **Does a box have to be wholly in view?** No, any part will do, since a renderer has to draw it.
- **Do children inherit scale?** No, only position and rotation. With inherited scale, a move can
  need a shear to keep an object in place.
- **Can a prop have nested objects of its own?** No, a prop is one set of properties.
- **What is the tolerance of a move?** A micrometer, and a billionth of a radian.
- **Can a take be removed?** No.
- **Is a box in view if it exactly touches the view's edge?** Rounding decides, as near as README.md
  says. There's no margin, which would change the views of takes that are already recorded.
- **Does a restore that changes an object's parent conflict if others then shift either parent?**
  Yes, as a move would.

## Rules that must always hold
1. Moving an object to a new parent leaves it where it was in the world, within the tolerance.
2. No object is ever its own ancestor, or has a parent or a prop that's missing, in any session,
   revision or take.
3. Every property comes from the strongest layer that sets it.
4. A take returns exactly the same objects and values forever, whatever then happens to its session,
   and even if an earlier build recorded it. It shows nothing of a layer but what that held at the
   moment, even in a cursor.
5. Nobody else sees or changes my layer, until I commit it or record a take of it. No reply to them
   depends on my sessions, apart from the memory and disk that we share.
6. A commit publishes exactly what its session sees once it's synced. It's saved whole or not at
   all, even if it removes a group of any size. It's kept once it's confirmed, and never overwrites
   someone else's work unless I force it.
7. The pages of a camera's view have every object that's in view, once, and no others, apart from
   rounding at its edge. A view leaves out hidden objects and what's under them, and loses nothing
   else.
8. After a session's first take, each costs about what has changed in its layer since the one
   before. Reads don't slow down as takes pile up, and an edit that no take recorded isn't kept once
   it's replaced or its session is closed.
9. The pages of a `diff` have everything that differs, once, and nothing else.
10. After a restore without `names`, my session lists exactly what `from` lists, to the last digit.
    Only a lack of memory or disk can prevent it.
11. A restore happens whole or not at all, and changes only my own layer.
12. Hiding or showing an object moves nothing, and changes no other value.
13. However full the server gets, every take can be read and every session can be closed, given the
    least memory in README.md. After a crash, a session is either whole or gone.
14. A conflict counts every object and prop on which force would undo someone's work.
15. Rounding alone never makes the same move conflict with itself, if the object was in the
    session's revision. Objects that two layers both add are compared exactly, even if both were
    then moved.

## Other rules
- Everyone who has a token may commit, record takes and read any revision or take.
- A take or a revision can't be renamed or deleted. A take's name can be used only once.
- A take pays for the whole override of each object or prop that changed. Once about half of a
  layer's names have come or gone, one take also lists all of its names again, without their values.
- A session that's opened from a take is a new one, so its first take costs its whole layer.
- An object's parent, position and rotation are one value to a layer, and conflict as one.
- Two layers that make the same change don't conflict. Adding or removing a node conflicts with any
  other change to it. But if one commit removes a node and adds one of the same name, kind and prop,
  that counts as an edit of the parts that differ.
- For the same move, a parent is new if the object had another in the session's revision, whether a
  move, a restore, or a removal and an `add` changed it. After a `sync`, the layer still has that
  placement, with the committed digits.
- A change that has since been taken back still counts: setting a color back, or removing what was
  added, conflicts with an older layer that would undo it.
- A move conflicts if others have since shifted its old or new parent apart from the other, as its
  own session sees them, so that the object would jump. If it's forced, the object goes with its new
  parent. So does an object that the layer adds, with no conflict, even if it was then moved.
- Beside other conflicts, a move is counted if it would jump once they were forced. It isn't if it
  would then be in a cycle, or under an object that's missing, since force would be refused.
- Placing a parent doesn't conflict with others' moves of objects onto it. They go with it.
- Force drops a layer's edits of a node that has been removed, or replaced by one of another kind or
  of another prop. But a forced removal or addition applies to whatever now has that name.
- A commit that changes nothing adds no revision.
- In a pose or a list, a commit publishes a change from 0 to -0, but a conflict takes them for the
  same number.
- A move to the parent that an object already has doesn't make a cursor `stale`.
- A session that's opened from a take is on the take's revision. Committing it publishes the take's
  overrides, and doesn't roll the stage back.
- A session's cursor is `stale` once that session is edited, commits any override, goes to a newer
  revision or is reopened. The stage's pages all come from the revision of the first, so they never
  are.
- A node that a layer adds or removes can only be reverted whole. Reverting a name that the layer
  doesn't override does nothing.
- The properties that one override sets or clears have the same quota as a node's. That's a limit on
  the layer, so a restore can pass it. Their count and their bytes are two limits, and an edit is
  `full` if it goes further over either. A node itself is never over its quota, even by a `sync`.
- A restore is an edit to a cursor even if it finds nothing to change, unless `names` is empty.
- A restore doesn't cover a name that's in neither scene, so my layer's removal of one stays.
- An object can't be made an instance of another prop, except by removing it and adding it again.
- A number by itself is returned with the digits that it was sent with. Those in a list are 64-bit
  floats.
- An object that stands in front of another doesn't keep it out of a view.
- A take from a build that didn't read `hidden`, or a take of one, still has hidden objects in its
  views, by rule 4. Every revision and session leaves them out, even one that's opened from that
  take.
- A `hidden` that such a build saved, and that isn't true or false, is kept and hides nothing. On an
  instance, it still covers the prop's. It doesn't stop other edits, a restore, a sync or a commit.
- A take from a build before 2027-01-07, or a take of one, can leave out a box that's in view if a
  turn or the field of view is under about 1e-150, but not 0. Rule 4 outranks rule 7 there.
- A closed layer's memory is free by the time of the reply. If a crash or the disk prevents that,
  it's freed at the next start or the next `close`.
- A connection is closed after a failed `hello`, a line that's too long, or an hour of silence. It's
  also closed, with no reply, if memory runs out while its line arrives or its write is being saved.
