// Where an object is in the world, said without the cache that `Worlds` keeps. Nothing here runs.
part of scene

// An object's local pose, carried by that of each ancestor from the top down. It's none if that
// takes more than `depth` steps.
spec fn Scene.world_within(self, object: Name?, depth: Int) -> Pose? {
  name = object else return poses.identity
  if depth <= 0 { return none }
  placement = @placement_of(name) else return none
  above = @world_within(placement.parent, depth - 1) else return none
  carried(above, placement.pose)
}

// A recursive spec can only call code whose result is optional.
fn carried(parent: Pose, child: Pose) -> Pose? { parent.carry(child) }

spec data Depth { steps: Int }

// Whether this is the object's pose in the world, to the last bit. None is the world itself.
pub spec fn Scene.is_at(self, object: Name?, world: Pose) -> Bool {
  opaque
  any depth: Depth { identical(@world_within(object, depth.steps), some(world)) }
}

proof fn is_at_some_depth(scene: Scene, object: Name?, world: Pose, depth: Depth) {
  require identical(scene.world_within(object, depth.steps), some(world))

  claim scene.is_at(object, world)
}

pub proof fn world_is_at_identity(scene: Scene) { claim scene.is_at(none, poses.identity) }

pub proof fn child_is_carried(scene: Scene, name: Name, above: Pose, world: Pose) {
  require scene.placement_of(name) is some(placement)
    and scene.is_at(placement.parent, above)
    and identical(carried(above, placement.pose), some(world))

  claim scene.is_at(name, world)

  prove every depth: Depth {
    if identical(scene.world_within(scene.parent_of(name), depth.steps), some(above)) {
      scene.is_at(name, world)
    }
  } by {
    is_at_some_depth(scene, name, world, Depth { steps: max(depth.steps, 0) + 1 })
  }
}

proof fn agree_within(a: Scene, b: Scene, object: Name?, depth_a: Int, depth_b: Int) {
  require every name: Name { identical(a.placement_of(name), b.placement_of(name)) }
  decreases max(depth_a, 0)

  claim if a.world_within(object, depth_a) is some(x)
      and b.world_within(object, depth_b) is some(y) {
    identical(x, y)
  }

  if object is some(name) and depth_a > 0 {
    agree_within(a, b, a.parent_of(name), depth_a - 1, depth_b - 1)
  }
}

// An object has only one world pose, which depends on nothing but the placements in its scene.
pub proof fn has_one_world(a: Scene, b: Scene, object: Name?, x: Pose, y: Pose) {
  require every name: Name { identical(a.placement_of(name), b.placement_of(name)) }
  require a.is_at(object, x), b.is_at(object, y)

  claim identical(x, y)

  prove every first: Depth {
    if identical(a.world_within(object, first.steps), some(x)) { identical(x, y) }
  } by {
    prove every second: Depth {
      if identical(b.world_within(object, second.steps), some(y)) { identical(x, y) }
    } by {
      agree_within(a, b, object, first.steps, second.steps)
    }
  }
}

// ## Moves

// Whether this scene is `before`, apart from one object's parent and local pose.
pub spec fn Scene.is_reparented(self, before: Scene, name: Name, parent: Name?) -> Bool {
  before.has_object(name)
    and @has_object(name)
    and @parent_of(name) == parent
    and @prop_of(name) == before.prop_of(name)
    and (every key: Name {
      identical(@own_value(name, key), before.own_value(name, key))
    })
    and every other: Name { other == name or @has_node_like(before, other) }
}

// **Moves.** The object has its new parent, and is within the tolerance of where it was.
pub spec fn Scene.has_moved(self, before: Scene, name: Name, parent: Name?) -> Bool {
  @is_reparented(before, name, parent) and every was: Pose {
    every now: Pose {
      if before.is_at(name, was) and @is_at(name, now) { now.is_within_tolerance(was) }
    }
  }
}

// What a move checks before it's saved, when only the old scene can be read.
pub spec fn Scene.would_stay(self, name: Name, placement: Placement) -> Bool {
  opaque
  any was: Pose {
    @is_at(name, was) and any above: Pose {
      @is_at(placement.parent, above)
        and carried(above, placement.pose) is some(now)
        and now.is_within_tolerance(was)
    }
  }
}

pub proof fn passes_the_check(
  scene: Scene,
  name: Name,
  placement: Placement,
  was: Pose,
  above: Pose,
) {
  require scene.is_at(name, was), scene.is_at(placement.parent, above)
  require carried(above, placement.pose) is some(now) and now.is_within_tolerance(was)

  claim scene.would_stay(name, placement)
}

// Taking more steps than are needed gives the same answer.
proof fn one_more_step(scene: Scene, object: Name?, depth: Int) {
  decreases max(depth, 0)

  claim if scene.world_within(object, depth) is some(world) {
    identical(scene.world_within(object, depth + 1), some(world))
  }

  if object is some(name) and depth > 0 { one_more_step(scene, scene.parent_of(name), depth - 1) }
}

// A walk that's too short to resolve the moved object can't have passed through it.
proof fn short_walks_agree(before: Scene, after: Scene, name: Name, object: Name?, depth: Int) {
  require after.differs_only_at(before, name), after.world_within(name, depth) is none
  decreases max(depth, 0)

  claim if after.world_within(object, depth) is some(world) {
    identical(before.world_within(object, depth), some(world))
  }

  if object is some(next) and depth > 0 {
    one_more_step(after, name, depth - 1)
    short_walks_agree(before, after, name, after.parent_of(next), depth - 1)
  }
}

// So the moved object is carried by the pose that its new parent had before the move.
proof fn new_parent_stays(before: Scene, after: Scene, name: Name, above: Pose, depth: Int) {
  require after.differs_only_at(before, name), before.is_at(after.parent_of(name), above)
  decreases max(depth, 0)

  claim if after.world_within(name, depth) is some(now) {
    after.placement_of(name) is some(placement)
      and identical(carried(above, placement.pose), some(now))
  }

  parent = after.parent_of(name)
  if depth <= 0 { return }
  if after.world_within(name, depth - 1) is not none {
    one_more_step(after, name, depth - 1)
    new_parent_stays(before, after, name, above, depth - 1)
  } else if after.world_within(parent, depth - 1) is some(world) {
    short_walks_agree(before, after, name, parent, depth - 1)
    has_one_world(before, before, parent, above, world)
  }
}

proof fn lands_as_checked(before: Scene, after: Scene, name: Name, above: Pose, now: Pose) {
  require after.differs_only_at(before, name), before.is_at(after.parent_of(name), above)
  require after.is_at(name, now)

  claim after.placement_of(name) is some(placement)
    and identical(carried(above, placement.pose), some(now))

  prove every depth: Depth {
    if identical(after.world_within(name, depth.steps), some(now)) {
      after.placement_of(name) is some(placement)
        and identical(carried(above, placement.pose), some(now))
    }
  } by {
    new_parent_stays(before, after, name, above, depth.steps)
  }
}

pub proof fn checked_move_stays(before: Scene, after: Scene, name: Name, placement: Placement) {
  require after.is_reparented(before, name, placement.parent)
  require identical(after.placement_of(name), some(placement)), before.would_stay(name, placement)

  claim after.has_moved(before, name, placement.parent)

  prove every above: Pose {
    every now: Pose {
      if before.is_at(placement.parent, above) and after.is_at(name, now) {
        identical(carried(above, placement.pose), some(now))
      }
    }
  } by {
    lands_as_checked(before, after, name, above, now)
  }

  prove every x: Pose {
    every y: Pose {
      if before.is_at(name, x) and before.is_at(name, y) { identical(x, y) }
    }
  } by {
    has_one_world(before, before, name, x, y)
  }
}

spec fn Scene.differs_only_at(self, before: Scene, name: Name) -> Bool {
  every other: Name {
    other == name or identical(@placement_of(other), before.placement_of(other))
  }
}
