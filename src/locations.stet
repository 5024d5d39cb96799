// Where an object is in the world, said without the cache that `Worlds` keeps. Nothing here runs.
part of scene

// An object's local pose, carried by that of each ancestor from the top down. It's none if that
// takes more than `depth` steps.
spec fn Scene.world_within(self, object: Name?, depth: Int) -> Pose? {
  name = object else return poses.identity
  if depth <= 0 { return none }
  placement = @placement_of(name) else return none
  above = @world_within(placement.parent, depth - 1) else return none
  carried(above, placement.pose)
}

// A recursive spec can only call code whose result is optional.
fn carried(parent: Pose, child: Pose) -> Pose? { parent.carry(child) }

spec data Depth { steps: Int }

// Whether this is the object's pose in the world, to the last bit. None is the world itself.
pub spec fn Scene.is_at(self, object: Name?, world: Pose) -> Bool {
  opaque
  any depth: Depth { identical(@world_within(object, depth.steps), some(world)) }
}

proof fn is_at_some_depth(scene: Scene, object: Name?, world: Pose, depth: Depth) {
  require identical(scene.world_within(object, depth.steps), some(world))

  claim scene.is_at(object, world)
}

proof fn world_is_at_identity(scene: Scene) {
  claim scene.is_at(none, poses.identity)

  is_at_some_depth(scene, none, poses.identity, Depth { steps: 0 })
}

proof fn child_is_carried(scene: Scene, name: Name, above: Pose, world: Pose) {
  require scene.placement_of(name) is some(placement)
    and scene.is_at(placement.parent, above)
    and identical(carried(above, placement.pose), some(world))

  claim scene.is_at(name, world)

  prove every depth: Depth {
    if identical(scene.world_within(scene.parent_of(name), depth.steps), some(above)) {
      scene.is_at(name, world)
    }
  } by {
    is_at_some_depth(scene, name, world, Depth { steps: max(depth.steps, 0) + 1 })
  }
}

proof fn agree_within(a: Scene, b: Scene, object: Name?, depth_a: Int, depth_b: Int) {
  require every name: Name { identical(a.placement_of(name), b.placement_of(name)) }
  decreases max(depth_a, 0)

  claim if a.world_within(object, depth_a) is some(x)
      and b.world_within(object, depth_b) is some(y) {
    identical(x, y)
  }

  if object is some(name) and depth_a > 0 {
    agree_within(a, b, a.parent_of(name), depth_a - 1, depth_b - 1)
  }
}

// An object has only one world pose, which depends on nothing but the placements in its scene.
pub proof fn has_one_world(a: Scene, b: Scene, object: Name?, x: Pose, y: Pose) {
  require every name: Name { identical(a.placement_of(name), b.placement_of(name)) }
  require a.is_at(object, x), b.is_at(object, y)

  claim identical(x, y)

  prove every first: Depth {
    if identical(a.world_within(object, first.steps), some(x)) { identical(x, y) }
  } by {
    prove every second: Depth {
      if identical(b.world_within(object, second.steps), some(y)) { identical(x, y) }
    } by {
      agree_within(a, b, object, first.steps, second.steps)
    }
  }
}

// Whether `chain` has the names and local poses from `object` up to, but not including, `top`.
spec fn Scene.leads_up(self, object: Name?, chain: [(Name, Pose)], top: Name?) -> Bool {
  object == link_at(chain, 0, top) and every at, link in chain {
    @placement_of(link.0) is some(placement)
      and identical(placement.pose, link.1)
      and placement.parent == link_at(chain, at + 1, top)
  }
}

spec fn link_at(chain: [(Name, Pose)], at: Int, top: Name?) -> Name? {
  if 0 <= at < chain.size { chain[at].0 } else { top }
}
