# Virtual set
This server holds the digital scenery of a virtual film set. Lighting and layout artists adjust the
same scenery between takes, and each works in private until they're ready to share. The server works
out where every object is and which properties it has, and lists what a camera can see. It freezes
the scene of each take, so that the crew can later see what has changed and put the set back.

## How it works
A **scene** is a tree of **objects**, such as a cup on a table. Each object has a **local pose**,
which is its position and rotation relative to its parent, and from those the server works out its
**world pose**. It also has **properties**, such as a color. An object can be an **instance** of a
**prop**, which is a set of properties that all of its instances share.

The **stage** is the scene that everyone shares. It has a numbered **revision** for each time that
it has changed, and all of them are kept.

You never edit the stage directly. You open a **session** on its latest revision, and your edits go
into that session's **layer**, which only you can see. A layer holds one **override** for each
object or prop that you have added, changed or removed, and the revision shows through everywhere
else. When you **commit**, what you see becomes the next revision. A session is saved, and lasts
until you close it.

A **take** is a frozen copy of a scene, including any overrides that weren't committed. The whole
crew can read it, and it can't be changed, renamed or deleted.

## Starting the server
Build the server and start it from this folder:

    stet build
    TOKENS=ann:change-this-token-1,bo:change-this-token-2 tmp/main --listen 127.0.0.1:9000 --data data

TOKENS lists the crew, and you should give each of them a random token. The server keeps the set in
the folder `data`. Connections aren't encrypted, so keep them on a network that you trust.

## A first take
The protocol is TCP, with one line of JSON for each request and each reply. Connect with
`nc 127.0.0.1 9000`, and paste in this page's requests in order, on that one connection.

These sign in as Ann, build a small set with a camera, and commit it as revision 1:

    {"op":"hello","token":"change-this-token-1"}
    {"op":"open","session":"layout"}
    {"op":"define","session":"layout","name":"mug","properties":{"color":"white","bounds":[-0.1,0,-0.1,0.1,0.2,0.1]}}
    {"op":"add","session":"layout","objects":[{"name":"table","position":[0,0,-3]},{"name":"shelf","position":[2,1,-4]}]}
    {"op":"add","session":"layout","objects":[{"name":"cup","parent":"table","position":[0,1,0],"prop":"mug"}]}
    {"op":"add","session":"layout","objects":[{"name":"cam","position":[0,1,0],"properties":{"lens":[40,1.78,0.1,100]}}]}
    {"op":"commit","session":"layout"}

These paint the cup red and make it the shelf's child, in Ann's layer alone. They then record the
take `12A-1`, discard the layer, and ask what the camera sees in that take:

    {"op":"set","session":"layout","name":"cup","properties":{"color":"red"}}
    {"op":"move","session":"layout","name":"cup","parent":"shelf"}
    {"op":"record","session":"layout","name":"12A-1"}
    {"op":"close","session":"layout"}
    {"op":"visible","take":"12A-1","camera":"cam"}

The last reply has the red cup, which is now the shelf's child but hasn't budged:

    {"ok":true,"revision":1,"items":[{"name":"cup","kind":"object","parent":"shelf","prop":"mug","local":{"position":[-2,0,1],"rotation":[0,0,0,1]},"world":{"position":[0,1,-3],"rotation":[0,0,0,1]},"properties":{"bounds":[-0.1,0,-0.1,0.1,0.2,0.1],"color":"red"}}],"next":null}

## A pickup
A pickup is a shot that's filmed again later. Suppose that the set has moved on since that take:

    {"op":"open","session":"pickup"}
    {"op":"place","session":"pickup","name":"table","position":[5,0,-3]}
    {"op":"add","session":"pickup","objects":[{"name":"vase","parent":"table"}]}
    {"op":"commit","session":"pickup"}

To shoot it again, see what has changed. This lists the cup, the table and the vase:

    {"op":"diff","from":{"take":"12A-1"},"to":{}}

Put it all back in your own layer, or add `"names":["table"]` for just the table and what's on it.
Look it over, and commit. This second `diff` is empty:

    {"op":"restore","session":"pickup","from":{"take":"12A-1"}}
    {"op":"diff","from":{"take":"12A-1"},"to":{"session":"pickup"}}
    {"op":"commit","session":"pickup"}

## Flying out a wall
These put a wall with a clock on it in front of the camera, which then sees the clock, the cup and
the wall:

    {"op":"open","session":"walls"}
    {"op":"add","session":"walls","objects":[{"name":"wall","position":[0,0,-5],"properties":{"bounds":[-3,0,0,3,3,0.1]}}]}
    {"op":"add","session":"walls","objects":[{"name":"clock","parent":"wall","position":[0,2,0.1],"properties":{"bounds":[-0.2,-0.2,0,0.2,0.2,0.1]}}]}
    {"op":"visible","session":"walls","camera":"cam"}

One property takes the wall out of the view, along with all that hangs on it. The camera then sees
only the cup:

    {"op":"set","session":"walls","name":"wall","properties":{"hidden":true}}
    {"op":"visible","session":"walls","camera":"cam"}

To bring the wall back, set `hidden` to false, or clear it with null. A child's own false doesn't
bring it back, but an instance's does cover its prop's true. A hidden camera still sees, and `get`,
`list` and `diff` still return hidden objects.

## Working with others
Your session stays on its revision while others commit. To see their work under your own layer, send
`sync`. A `commit` syncs first.

Either one is refused as a **conflict** if someone has committed a change that your layer would
undo. The refusal's `count` is how many objects and props conflict, and `names` has the first 1,000
of them, in order. You can `revert` those parts, or pass `"force":true` to have your layer win them
all. Nothing can force a cycle or a missing parent. NOTES.md has the exact rules for what conflicts.

## Objects and properties
Objects and props share one set of names, each of 1 to 64 letters, digits or `_ - . :`. An object
has one parent, or none. A prop has no pose, and no objects of its own. Lengths are in meters, and a
rotation is a quaternion, `[x, y, z, w]`, which the server normalizes.

A property is a Boolean, a number, a string or a list of numbers. It comes from the strongest of
these places that sets it:
1. Your layer's override of the object.
2. The object on the stage.
3. Your layer's override of its prop.
4. Its prop on the stage.

A child follows its parent's position and rotation, but gets none of its properties, not even
`scale`. The server itself reads four properties, and only stores the rest.

| Property | Value |
|-|-|
| `bounds` | The lowest x, y and z and then the highest, in the object's own space. An object without it is never in view |
| `scale` | `[x, y, z]`, which multiplies the bounds |
| `lens` | `[fov, aspect, near, far]`, which makes the object a camera. It looks down its -z with y up, and `fov` is vertical, in degrees |
| `hidden` | `true` or `false`. If it's true, `visible` leaves out the object and everything under it |

## Requests
A connection begins with `hello`. In this table, fields in brackets are optional. SCENE is one of
`session`, `take` and `revision`, or nothing for the latest revision. `from` and `to` each hold a
SCENE in braces, as in `{"revision":3}` or `{}`. A null for `session`, `take`, `revision`, `names`
or `only` is `invalid`, so leave out one that you don't need.

| `op` | Fields | What it does |
|-|-|-|
| `hello` | `token` | Signs in |
| `open` | `session` [`take`] | Opens a session on the latest revision, or with the scene of a take |
| `close` | `session` | Discards a session and its layer |
| `define` | `session` `name` [`properties`] | Adds a prop |
| `add` | `session` `objects` | Adds all of the objects or none. Each has `name` [`parent` `position` `rotation` `prop` `properties`] |
| `set` | `session` `name` `properties` | Sets properties. A null clears one, so that an instance has its prop's again |
| `place` | `session` `name` [`position` `rotation`] | Changes an object's pose under its parent. Its children go with it |
| `move` | `session` `name` `parent` | Gives an object a new parent, or null, and keeps it within **a micrometer and a billionth of a radian** of where it was. If it already has that parent, nothing changes |
| `remove` | `session` `name` | Removes an object with everything under it, or a prop that has no instances |
| `revert` | `session` `names` [`only`] | Takes back the layer's overrides. `only` is like `{"placement":true,"properties":["color"]}` |
| `restore` | `session` `from` [`names`] | Edits the layer so that the session has the objects and props of `from`, to the last digit |
| `sync` | `session` [`force`] | Puts the layer on the latest revision |
| `commit` | `session` [`force`] | Syncs, and makes the result the latest revision. The session goes on with an empty layer |
| `record` | SCENE `name` | Records a take |
| `get` | SCENE `name` | Returns one resolved object or prop, as `item` |
| `list` | SCENE | Pages out every object and prop |
| `visible` | SCENE `camera` | Pages out the objects whose boxes are at least partly in view, apart from those that are hidden. One object never blocks the view of another. `camera` is an object's name, or has `position` [`rotation`] `lens` |
| `diff` | `from` `to` | Pages out the objects and props that differ. Its `revision` is that of `to` |
| `layer` | `session` | Pages out the layer's overrides |
| `takes` | | Pages out the takes |
| `sessions` | | Lists your sessions |

**Pages** are in order of name, and take `limit` (1 to 1,000, and 100 by default) and `cursor`. Send
the same request with `next` as its cursor, until `next` is null. A page can be short or empty
before then.

**A diff** lists each object or prop that's in only one scene, or whose kind, prop, parent, local
pose or own properties differ, even as 1 and 1.0 or 0 and -0 do. So placing a table doesn't list
what's on it, and recoloring a prop doesn't list its instances. Each item has:
- `name`.
- `before` and `after`, as `get` returns it in `from` and in `to`, or null.
- `placement`, which is true if its parent or local pose differs, or it's an object in only one.
- `properties`, the sorted keys of its own properties that differ.

**A restore** covers everything in the session or in `from`. With `names`, it covers just those and
what's under one of them in either scene. What it covers becomes as it is in `from`, or is removed.
Your overrides of it are replaced by ordinary ones, of just the parts that differ from the session's
revision. Nothing else changes, so an object goes with a parent or a prop that wasn't restored. A
restore with `names` is refused if one is in neither scene, or if it would leave a cycle, or an
object without its parent or its prop.

**A refusal** is `{"ok":false,"error":…,"message":…}`, and changes nothing. The error is `invalid`,
`denied`, `missing`, `exists`, `cycle`, `in_use`, `too_far`, `conflict`, `stale`, `full` or `busy`
(src/refusal.stet explains each). If the connection ends with no reply, a write may or may not have
been saved. It's safe to repeat a `commit` or a `record`.

## Limits
A request can be 1 MiB. An artist can have 32 sessions, and a layer can override 10,000 objects and
props, each with 64 properties in 4,096 bytes of JSON. Removals don't count toward the 10,000, but a
name that's removed and then added again does. The numbers in a position, a rotation, `bounds`,
`scale` or `lens` are within 1,000,000 of zero. A restore can take a layer over its limits. It can
then still be synced, recorded, reopened and committed, and only an edit that takes it further over
is `full`.

The rest is limited by memory, where all history is kept. A set of 100,000 objects takes about
60 MB, and paging out a camera's view of it takes about half a second. Removing or restoring it all
takes under two seconds, as does committing that, and other writers wait meanwhile. A session's
first take costs about as much as its layer, in memory and on disk. Each later one costs about what
has changed since the one before, and a take of a take costs next to nothing.

**A full server.** `STET_MEMORY` sets the server's memory in bytes, which is otherwise the
machine's. Once about three quarters is in use, writes that add data are `full`, as a very large one
can be sooner. A refusal for want of memory says so. With **at least 100 MB**, every read is still
answered without waiting, also after a restart with the same memory. Its pages may be shorter, and
those of a deep chain slower. To make room, `close` a session, which works whatever its size.

## Take care
- A forced removal also deletes a replacement that someone has since given the same name. You can
  still restore that from the revision that had it.
- If someone has moved a cup off a table that you removed, a forced commit deletes the cup too, and
  reverting just the cup is refused. To keep it, force a `sync` and then `revert` the cup.
- Hiding a wall doesn't conflict with someone's move onto it, so what they moved leaves the view.
- `hidden` counts toward the quota, so an object that has 64 other properties can't be given it.
- Small pages of a very deep chain of parents are slow, so use a large `limit`.
- Swapping the data folder under a running server can lose confirmed work.

## Backups
A crash alone loses nothing that was confirmed. But **if a bad disk or an unfinished copy shortens
the server's journal after a crash, the later takes are lost,** along with any other later work. The
server can mistake that for a write that the crash interrupted, log one line and start with what's
left. After a clean shutdown, it refuses to start on a short journal. So keep backups.

To back up, stop the server with SIGTERM and wait for it to exit, since a copy of a folder that's in
use may be incomplete. Copy the whole data folder to a new one, and start the server again. In real
use, put the copy on another disk.

    cp -a data ../set-monday && sync

To restore, stop the server, put a backup in the data folder's place, and start it again. Don't mix
the files of two folders. Everything since the backup is lost, so check the list from `takes`.

    mv data data.damaged && cp -a ../set-monday data

## Rounding
**A move** is checked against its tolerance for the moved object alone. Its children keep their
local poses, and go with it.

**The same move** is no conflict. If your layer and the latest revision give an object the same new
parent, and local poses within a move's tolerance, the committed digits stay, with or without force.
All other poses are compared exactly, as they are in a `diff`. That includes objects that two layers
both add, even if both were then moved.

**The edge of a view.** Rounding decides whether a box that exactly touches the view's edge is in
view, and there's no margin. That can happen within **a billionth of the reach**, which is the
distance from the camera to the furthest corner of the view or of the box, or to the object if
that's further. For the lens `[90,1,1,100]` and a box nearby, it's under 0.2 micrometers. Beyond
that, the answer is right for the world poses that the server returns. Two odd cases get more room:
- A box with an edge that's within 0.001 degrees of parallel to one of the view's four slanting
  edges may be let in from 100 times as far.
- With a `fov` over 179.999, the distance grows tenfold for each further 9.

**A take's digits.** World poses aren't saved, and are worked out on each read. So a take's digits
depend on that arithmetic never changing, in src/poses.stet or in the libraries that it calls. Run
the tests, which pin those digits, before you give a new build your data.

## Data from earlier builds
Back up before you upgrade, since an older build won't open data that uses something it lacks.

A take from an earlier build keeps that build's answers, and so does a take of it. No reply marks
such a take, but its views can differ from today's in two ways:
- If the build didn't read `hidden`, the take's views still have its hidden objects. Every revision
  and session leaves them out, even a session that's opened from that take. So the take and its
  exact restore can have different views.
- If the build is from before 2027-01-07, the take can leave out a box that's in view, however far
  from the edge, when a turn or the `fov` is under about 1e-150 but isn't 0.

## How sure each rule is
A rule that's *proved* has been shown by `stet prove` to hold for every input. One that's *only
tested* has been tried on many inputs by `stet test --scripts`. SPEC.md makes three promises:

1. **A move keeps an object in place, and never makes a cycle.** It's proved that no scene ever has
   a cycle. The tolerance is checked on every move, which is refused if it fails, and it's proved
   that the pose that was checked is the one that's saved. The arithmetic of poses is only tested.
2. **Every property comes from the strongest layer that sets it.** That's proved for each object or
   prop that's read from a scene. That a read picks the right scene and writes its reply correctly
   is only tested.
3. **A take always returns the same objects and values.** It's proved that no request changes a
   take, and that one build works out the same values from it on every read. That its pages list
   them all, that it survives a crash, and that a later build gives the same digits are only tested.

The rest of this section gives each rule in full.

**Proved,** for every request, given that the store's tables work as they say:
- No revision, session or take ever has a cycle, or a parent or a prop that's missing. No query
  panics for want of one.
- No request changes the objects, local poses or properties of a revision, a take, or another
  artist's session. A take, or a session that's opened from one, begins as an exact copy of the
  scene that its request named, whatever it shares with earlier takes.
- An object or a prop is read with the parent, prop and local pose that its scene gives it, and each
  property comes from the strongest place that sets it. Its world pose is worked out from its own
  local pose and its ancestors', and nothing else. So one build gives a take the same values on
  every read.
- Where `hidden` applies, a view leaves out each hidden object and everything under it. It judges
  every other object by its box alone. Which scenes `hidden` applies to, and which boxes a camera
  sees, are only tested.
- A `set`, such as one that hides or shows an object, changes just the properties that it names, on
  that one object or prop. (A prop's instances inherit them as usual.) It changes no parent or local
  pose.
- After a `sync` or a `commit`, the session sees its layer on top of the latest revision, except
  that a move which both have made has the committed digits. With force, it loses only its changes
  to objects and props that are gone, or are now of another kind or prop.
- A commit publishes exactly what the session then sees. If the session was up to date, that's what
  it saw before.
- Without force, a `sync` or a `commit` undoes nothing that others have committed since the
  session's revision: no addition, removal, parent, local pose or property, even one that put back
  an earlier value. Here 0 and -0 count as the same.
- A conflict is found in every object or prop on which the layer, once it has those committed
  digits, would undo any of that. That no others are counted, and the reply's `count` and `names`,
  are only tested.
- An accepted move to the parent that an object already has changes nothing.
- A restore gives everything that it covers exactly the kind, prop, parent, local pose and own
  properties that it has in `from`. It overrides only the parts that differ from the session's
  revision, and leaves the rest of the layer alone. Without `names`, it makes the whole scene like
  `from`, and is refused only if a scene is missing or the server can't save it.
- A `diff` lists the objects and props that differ between the two scenes, and no others, with the
  right `before`, `after`, `placement` and `properties`.
- A request runs as the artist whose token was verified, and can only name a session of theirs. That
  `sessions` lists nobody else's is only tested.
- Only a `commit` changes the stage, and only a `record` changes the takes.

**Checked on every call:**
- A move to a new parent works out where the object will be, and is refused with `too_far` if that's
  outside the tolerance. It's proved that an accepted move saves the pose that was checked, under
  the parent that was asked for, and changes no other local pose or property.
- For an object within 1,000,000 of the world's origin, that check is proved to allow at most 1.001
  micrometers on each axis. Its limits on the whole distance and on the turn are only tested.

**Where the proofs stop:**
- They begin with a parsed request, and end before its reply is written as JSON.
- The rules for reads, views and diffs are proved of one object or prop at a time, in a given scene.
  Choosing the scene and filling the pages are only tested.
- They say which poses go into a world pose, and not that the arithmetic is right.
- They say what's true if a request is accepted, and not that it will be, apart from a restore
  without `names`.

**Only tested:**
- That a valid request is accepted and does what was asked, and that a refusal has the right error
  and changes nothing. Random work by two artists is compared with a plain model of the server
  (src/model.tests).
- That a query reads the scene that it names, and writes it correctly as JSON.
- That the pages of a `list`, a view or a `diff` skip nothing and repeat nothing, and that names and
  keys are in order.
- That `hidden` applies to every scene but a take from a build that didn't read it. That a hidden
  camera sees, and that `hidden` can only be given as true or false.
- That world poses are right, and that a moved object's children stay in place.
- That a move conflicts just when others have shifted its parents apart, and that a change to an
  object conflicts if others have removed it and later added another of its name.
- That the same move doesn't conflict, and how near two poses have to be to count as the same move.
- That a later build gives a take the same digits. They're pinned for 300 turned objects that are up
  to 38 levels deep, and for a camera's view of them. A data folder from an earlier build has to
  give that build's replies.
- What a take costs, that reads don't slow down as takes pile up, that edits which no take recorded
  aren't kept, and that a take's cursors show nothing of other takes.
- That an edit is `full` just when it takes its layer over a limit, or further over, and that a
  layer that's over one can be synced, recorded, reopened and committed.
- Which boxes a camera sees, against a version that clips faces as a renderer does. How near
  the edge rounding decides is tested on 20,000 boxes. The two odd cases are estimates.
- That no reply, cursor or refusal depends on another artist's session. Two servers, with and
  without that private work, have to give the same bytes (src/privacy.tests). That leaves out
  timing, and the `full` or `busy` that everyone gets when the shared memory or disk runs out.
- That a full server answers every read, as it would with memory to spare. That's tried with 100 and
  200 MB, on deep, wide and large scenes.
- That a full server closes a layer of 100,001 objects, and that after a crash a closed session is
  whole or gone. It's proved that freeing its layer changes no revision, take or open session.
- That a write is whole or absent after a crash, a power failure or a full disk, and is kept once
  it's confirmed. That includes killing the server as it commits the removal of 100,001 objects.
