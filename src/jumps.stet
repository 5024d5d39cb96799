// A move kept its object in place by where both parents were at the time. If others have shifted
// one of them since, the move would now make the object jump.
import ./names { Name }
import ./poses { Pose }
import ./scene { Scene }
import ./worlds { Worlds }

// An object that a layer gives a new parent, and how far that takes it from where its old parent
// would have it.
pub data Move { name: Name, shift: Pose }

// Returns the moves among these overrides of a sound scene's layer.
pub fn moves(scene: Scene, names: [Name]) -> List<Move> {
  var shifts = Shifts(scene)
  names.filter(name => is_moved(scene, name)).map(name => Move { name, shift: shifts.of(name) })
}

// Returns the objects that these moves would make jump in `to`, which needn't be sound.
pub fn find(to: Scene, moves: [Move]) -> List<Name> {
  var shifts = Shifts(to), found = List<Name>()
  for Move { name, shift } in moves {
    if not is_moved(to, name) or not shifts.can_find(name) { continue }
    if not shifts.of(name).is_within_tolerance(shift) { found.push(name) }
  }

  found
}

fn is_moved(scene: Scene, name: Name) -> Bool {
  scene.override(name) is some(:changed(_)) and scene.parent(name) != scene.beneath(name)?.parent()
}

// How far a scene's layer takes each object from where its old parent would have it. What the layer
// does to that parent, or to anything above it, doesn't count.
type Shifts {
  scene: Scene,
  with_layer: Worlds,
  without_layer: Worlds,
  anchors: Map<Name, Name?> = Map(),  // So that no chain of removed objects is followed twice.
  in_world: Map<Name, Bool> = Map(),
}

fn Shifts.new(scene: Scene) -> Shifts {
  Shifts { scene, with_layer: Worlds(scene), without_layer: Worlds(Scene { ..scene, layer: none }) }
}

fn Shifts.of(edit self, name: Name) -> Pose {
  anchor = @anchor(name)
  moved = @with_layer.pose(name).relative_to(@with_layer.pose(anchor))
  unmoved = @without_layer.pose(name).relative_to(@without_layer.pose(anchor))
  moved.relative_to(unmoved)
}

// Returns whether an object has a shift, which it always does in a sound scene.
fn Shifts.can_find(edit self, name: Name) -> Bool {
  anchor = @anchor(name)
  @is_in_world(name) and @is_in_world(anchor)
}

// Returns whether an object's parents are all there, and come to an end.
fn Shifts.is_in_world(edit self, object: Name?) -> Bool {
  var chain = List<Name>(), next = copy object
  while next is some(name) and @in_world.get(name) != true {
    if @in_world.has(name) { return false }
    @in_world[name] = false  // A cycle comes back to this.
    chain.push(name)
    placement = @scene.node(name)?.placement else return false
    next = placement.parent
  }

  for name in chain { @in_world[name] = true }
  true
}

// Returns an object's nearest ancestor on the stage that the layer doesn't remove or replace.
fn Shifts.anchor(edit self, name: Name) -> Name? {
  var gone = List<Name>(), anchor = @scene.beneath(name)?.parent()
  while anchor is some(ancestor) and @scene.override(ancestor) is some(:removed | :added(_)) {
    gone.push(ancestor)
    anchor = @anchors.get(ancestor) else @scene.beneath(ancestor)?.parent()
  }

  for ancestor in gone { @anchors[ancestor] = anchor }
  anchor
}
