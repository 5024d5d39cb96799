# Reviews

## 2027-01-07, of commit 6c75063
I read all of the code and its claims, and ran the built server. The examples use the set of
`Server.furnished` in src/helpers.tests: a room with a shelf and a table, and a cup on the table.

**Tried, with no fault found:** about 80 malformed or odd requests, wrong and repeated tokens,
pipelining and a half-closed connection, a second server on the same folder, a folder behind a link,
a damaged journal, restarts, a full layer of the largest objects with the longest names, a chain
100,000 deep, 360,000 removed children of one parent, and 60 requests of 1 MiB at once.

### Bugs
All three are now fixed.

1. **A commit can undo someone's work with no conflict.** Bo adds a lamp and makes the mug red,
   records a take, and commits. Ann removes the lamp, makes the mug white again, and commits. Bo
   opens the take and commits without force. That should be a `conflict` (NOTES.md, rule 6), as it
   is if Ann picks blue. It was accepted, the lamp came back and the mug was red. Likewise, if Ann
   commits the cup's removal and then a new cup, Bo's change to the old one lands on the new one.
2. **A move's conflict is wrong if the layer also places an ancestor.** Ann and Bo both place the
   table at `[12,0,0]`, Bo moves the cup to the shelf, and Ann commits. Bo's commit should be
   accepted, since nothing that he sees would change. It was a `conflict`. So was one where Bo had
   turned the room's parent and Ann had shifted the whole room. And if Ann also shifts the shelf to
   `[-3,2,0]`, it should be a `conflict`, but it was accepted and the cup jumped 2 m.
3. **Two refusals don't say what's wrong.** Setting `lens` to `[90,1,1,2000000]` is refused with a
   list of conditions that it meets, and the rotation `[0,0,0,2000000]` for being zero. Each should
   name the limit of 1,000,000, which README.md doesn't give for them either.

### Questions for the owner
I tried each of these on that commit. **The owner has since settled them all:**
- For 1, takes now share their layers, and still can't be removed.
- For 5, a group of any size can now be removed at once.
- For the rest, the behavior that's described here stands. So does a conflict's taking 0 and -0 for
  the same number. README.md gives 2, 8 and 10 as limits.

1. **Should takes share their layers, or be removable?** Each take copies its session's whole
   layer, and is kept in memory for good. With 400 MB, 66 takes of one layer of 9,000 small objects
   filled the server. After that nobody could commit or open a session, even once the sessions were
   closed, though takes could still be read. One artist can do that to everyone. Committing before
   a take avoids the copy.
2. **Should a box that exactly touches the side of a view be in it?** NOTES.md said so. With the
   lens `[90,1,1,100]` at the origin, the bounds `[10,0,-10,11,1,-9]` are left out, by rounding in
   the last digit. Nothing of that box would be drawn. A margin would let it in, but would also
   change the views of takes that are already recorded, which SPEC.md forbids.
3. **Should more jumps be conflicts?** If Bo adds a lamp and moves it to the shelf while Ann shifts
   the shelf, the lamp goes with the shelf, as if he had added it there. And if Ann commits a move
   of the cup to the shelf while Bo has shifted the shelf in his layer, his commit carries the cup
   along, though in the other order hers would conflict.
4. **Is an object more than its name?** If one commit removes the cup and adds another instance of
   the same prop with that name, others see it as an edit, and their other changes land on it.
5. **Should a group of over 10,000 objects be removable at once?** `remove` of a room with 15,000
   children is `full`, so they have to go in several commits.
6. **Should a session's override of a prop beat a committed value on an instance?** It doesn't: Bo
   makes the mug blue, and the cup that Ann made red stays red.
7. **Is a dropped connection enough when a commit runs out of memory partway?** With 500 MB, the
   commit of a full layer of the largest objects got no reply, where `full` would be expected.
   Nothing was lost, and the server carried on. It needs about 260 MB beside the layer.
8. **Should a take store its world poses?** They're worked out on each read, so only pinned tests
   keep a later build from changing their last digits. The built server gives the pinned digits.
9. **Should a move check the object's children too?** It checks only the object. A child 19,000 km
   from it shifted by 7 nanometers, so I found no harm.
10. **Is a warning enough for a journal that's cut short after a crash?** The store can't tell that
    from a torn write, so it started with 47 of 100 takes and logged one line. After a clean
    shutdown it refuses to start.

## 2027-01-07, of commit 9c2b224
I read the program and its claims, and ran the built server. The examples use the set in
test/flown_walls.py: a wall with a panel and a clock under it, and a door that's an instance of the
flat.

**I found no bug.** I tried:
- 20,000 random requests by three artists, with 134 restarts. After each, a separate script checked
  views with hidden objects, pages, diffs, moves, restores and earlier takes against README.md.
- About 75 odd values and malformed requests, stale and made-up cursors, and another artist's
  session as the source of a `diff` or a restore.
- Four artists hiding, recording and committing at once, while the server was killed eight times.
  Every confirmed take and revision had the right view.
- Removing, restoring, recording and committing 1,000,000 small objects, and 100,000 of nearly the
  largest size, and then restarting. No step took over 15 s.
- Filling the memory and freeing it by `close`, an upgrade from the build before `hidden`, and a
  data folder that's deleted or replaced while in use.

### Questions for the owner
I saw each on that commit. **The owner has since settled them all:** the behavior that's described
here stands, and README.md warns of each.

1. **Should a forced removal delete an object's replacement?** Bo removes the door. Ann replaces it
   with a new `door` that's no instance, and commits. Bo gets the conflict "someone has changed it",
   and forces his commit, which deletes her door. README.md says that a forced layer wins, but
   NOTES.md says that force drops its changes to what has been replaced. That holds for edits, and
   not for a removal. Her door can still be restored from her revision.
2. **Should the crew be told that an old take ignores `hidden`?** With the build before `hidden`,
   set it true on the wall, commit and record `A`. Then upgrade, and restore `A` for a pickup. The
   `diff` is empty, yet `A`'s view has the clock, the door and the panel, and the session's has only
   the door. So does the view of `A`'s own revision. No reply marks such a take. And a door whose
   old `hidden` is "yes" stays in view, even once the flat is hidden. NOTES.md gives both rules.
3. **Should hiding a wall conflict with a move onto it?** Ann hides the wall, and Bo commits a move
   of the door under it. Her commit is accepted, and the door leaves everyone's view, though each of
   them could still see it.
4. **Should `hidden` count toward the quota?** A wall that has 64 properties can't be hidden: that's
   `full`.
5. **Are views of very deep chains fast enough?** In pages of 100, a chain of 10,000 in which each
   link has its own prop of 41 properties takes 1.3 s, where it took 0.5 s before `hidden`. The
   other shapes that I tried are as they were, but small pages of a chain are slow: 13 s for 10,000
   links with `limit` 1, and 16 s for 100,000 with `limit` 100.
6. **Is it enough to say "stop the server first" for swapping the data folder?** I moved a running
   server's folder aside and put a copy in its place. It confirmed one more `record`, and then
   answered `busy`. After a restart that take was missing, and was only in the folder that I moved.

## 2027-01-07, of commit 59d2495
I read the program and ran the built server, looking where the last review didn't. The examples use
the room, shelf, table and cup of the first review.

**Tried, with no fault found:**
- One data folder upgraded through four earlier builds to this one, with random work on each. All
  1,544 takes kept their digits and views, and the older builds refused the newer data.
- Mistyped and repeated fields, artists with similar names, and 4,256 objects with similar names,
  random floats and random Unicode, across restarts.
- A history of 50,000 commits and takes, and 1,500,000 versions of objects. Views were about as fast
  as before it, and a diff, a restore and a sync each took under a second.
- Removing, recording, restoring and committing 4,000,000 objects. The slowest step took 72 s.
- A hang-up and a SIGTERM during a large commit, a limit on the journal's size, and 100 clients that
  never read their replies.
- Over 300 large requests that ran out of memory while another artist recorded takes, with kills
  between them. The server never crashed, and no confirmed take was lost.

### Bugs
This one is now fixed.

1. **A full server can refuse every read, and blames its connections.** Start it with
   `STET_MEMORY=200000000`. Commit an object `forest` and record `A`. Then add and commit 2,000 bare
   objects at a time until that's `full`, which takes 308 rounds. Send
   `{"op":"get","take":"A","name":"forest"}`. It should return the object, since a take stays
   readable (NOTES.md, rule 4), and writes stop with about a quarter of the memory free. At the
   least, a refusal should name memory as the cause. It waited 30 s and answered `busy`, "the server
   has too many connections", though there were three. A restart didn't help, but doubling the limit
   did, and the take could then be read.

   With 400 MB, I saw it only after a restart, and only with a layer that removed 100,001 objects.
   There `takes` and `layer` failed in the same way. I didn't see it with 1,000 MB.

### Questions for the owner
I saw each on that commit. **The owner has since settled them all:**
- 1, 2, 4 and 5 were faults, and are now fixed.
- For 3, the behavior stands, and README.md says what to do.

1. **Should `close` always work when memory is full?** Ann restores a forest of 100,000 trees in her
   layer, and Bo's commits then fill the server. Her `close` would make room, but it runs out of
   memory and gets no reply, as NOTES.md allows, even after a restart. With 400 MB, it worked once
   she had reverted 76,500 names in small batches. It also failed with 2,000 MB, but not with 4,000,
   or with a layer of 10,000.
2. **Should a conflict name all that force would overwrite?** Ann commits red on the cup and the
   table, and Bo has made both blue. His conflict names only the cup, and doesn't say that there's
   more. If he forces his commit for that, her table turns blue too.
3. **How should an artist keep an object that someone has rescued?** Bo removes the table, and Ann
   commits a move of the cup to the shelf. His commit conflicts on the cup. README.md says to revert
   that part, but that's refused as `missing`, and a forced commit deletes the cup from the shelf.
   What works is a forced `sync` and then the `revert`, which README.md doesn't say.
4. **Should a move's rounding count as a change?** Ann turns the room by `[0,1,0,3]` and commits.
   She and Bo, who hasn't synced, each move the cup to the shelf, and she commits. His commit
   conflicts over 5e-15 m, though NOTES.md says that the same change doesn't. And in the turned
   room, moving the table to the parent that it already has changes its last digits. Committing that
   adds a revision, shows in a `diff`, and conflicts with Bo's placing of the table.
5. **Should a null scene be refused?** It means the latest revision, as if it were left out. So a
   client whose variable is unset gets `ok` for `{"op":"record","session":null,"name":"A"}`, and a
   take without the layer, whose name can't be used again. Likewise, a restore from `{"take":null}`
   discards the layer's work.
