# Notes

## Open questions
SPEC.md is a short brief. Each of these has been decided for now, as it says here.

- **Which is stronger, a session's override of a prop, or a committed value on one instance?** The
  instance's value is. Otherwise a commit would change what its own artist sees.
- **Does a session follow other people's commits?** Not until its artist asks it to. Two layers that
  are each sound can make a cycle together, and the artist has to be there to settle that.
- **Does a box have to be wholly in view?** No, any part will do, since a renderer has to draw it.
- **Do children inherit scale?** No, only position and rotation. With inherited scale, a move can
  need a shear to keep an object in place.
- **Can a prop have nested objects of its own?** No, a prop is one set of properties.
- **What is the tolerance of a move?** A micrometer, and a billionth of a radian.

## Rules that must always hold
1. Moving an object to a new parent leaves it where it was in the world, within the tolerance.
2. No object is ever its own ancestor, or has a parent that's missing, in any session, revision or
   take.
3. Every property comes from the strongest layer that sets it.
4. A recorded take always returns exactly the same objects and values.
5. Nobody else sees or changes my layer, until I commit it or record a take of it.
6. A commit is saved whole or not at all, is kept once it's confirmed, and never overwrites someone
   else's work unless I force it.
7. The pages of a camera's view have every object that's in view, once, and no others.
