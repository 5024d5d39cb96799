// Works out where a scene's objects are in the world, and which of them are hidden. Both pass down
// from parent to child, so one walk finds them, and what it finds is kept for the next.
import ./marks { Marks }
import ./names { Name }
import ./nodes { Node }
import ./poses { Pose }
import ./room { Room }
import ./scene {
  broken_link, child_is_carried, hiding_passes_down, Scene, world_is_at_identity, world_is_shown,
}

// What an object passes down to its children.
data Standing { world: Pose, is_hidden: Bool }

// What has been worked out so far, in one scene. Finding what's hidden means reading each
// ancestor's prop, so that's only done if it's asked for.
pub type Worlds {
  pub readonly scene: Scene,
  pub readonly with_hiding: Bool,
  room: Room,
  marks: Marks,
  known: Map<Name, Standing> = Map(),
}
  claim every name, standing in @known { @scene.is_at(name, standing.world) }
  claim every name, standing in @known {
    standing.is_hidden == (@with_hiding and @scene.is_hidden(name))
  }
  claim identical(@marks.scene, @scene)

pub fn Worlds.new(scene: Scene, room: Room = :ample, with_hiding: Bool = false) -> Worlds {
  Worlds { scene, with_hiding, room, marks: Marks(scene, room) }
}

// Returns an object's pose in the world. With none, that's the world's own pose.
pub fn Worlds.pose(edit self, object: Name?) -> Pose {
  claim @scene.is_at(object, result) and identical(@scene, old @scene)
  claim before broken_link() {
    not ((old @scene).has_all_links() and if object is some(name) { (old @scene).has_object(name) })
  }

  @standing(object).world
}

// Returns whether a node is hidden, or is under one that is.
pub fn Worlds.is_hidden(edit self, name: Name, node: Node) -> Bool {
  proved require @scene.shows(name, node)
  claim result == @leaves_out(name) and identical(@scene, old @scene)
  claim before broken_link() { not (old @scene).has_all_links() }

  proof hiding_passes_down(@scene, name)
  (@with_hiding and @marks.is_marked(node)) or @standing(node.parent()).is_hidden
}

// ## Walking a chain of parents

// With ample room, every ancestor is kept, so that no chain is walked twice. With scant room, a
// long chain is walked in short pieces, and only the end of each is kept.
fn Worlds.standing(edit self, object: Name?) -> Standing {
  claim @scene.is_at(object, result.world) and identical(@scene, old @scene)
  claim result.is_hidden == @leaves_out(object)
  claim before broken_link() {
    not ((old @scene).has_all_links() and if object is some(name) { (old @scene).has_object(name) })
  }

  if @room is :ample { return @work_out(object, keeps_ancestors: true) }
  for waypoint in reverse @waypoints(object) { _ = @work_out(waypoint, keeps_ancestors: false) }
  @work_out(object, keeps_ancestors: false)
}

const links_per_waypoint = 256

// Returns ancestors that cut a long chain of parents into short ones, from the nearest up.
fn Worlds.waypoints(self, object: Name?) -> List<Name> {
  claim every name in result { @scene.has_object(name) }

  var waypoints = List<Name>(), next = copy object, links = 0
  while next is some(name) and not @known.has(name) and @scene.parent(name) is some(parent) {
    links += 1
    if links % links_per_waypoint == 0 { waypoints.push(name) }
    next = parent
  }

  waypoints
}

// One object in a chain of parents.
data Link { name: Name, local: Pose, hides: Bool }

// Climbs to the nearest ancestor that's known, and works down from there. It always keeps the
// answer.
fn Worlds.work_out(edit self, object: Name?, keeps_ancestors: Bool) -> Standing {
  claim @scene.is_at(object, result.world) and identical(@scene, old @scene)
  claim result.is_hidden == @leaves_out(object)
  claim before broken_link() {
    not ((old @scene).has_all_links() and if object is some(name) { (old @scene).has_object(name) })
  }

  var standing = Standing { world: poses.identity, is_hidden: false }
  var chain = List<Link>(), next = copy object
  proof world_is_at_identity(@scene)  // A chain that meets nothing known ends at the world.
  proof world_is_shown(@scene)
  while next is some(name) {
    invariant identical(standing.world, poses.identity) and leads_up(@scene, object, chain, next)
    invariant every link in chain {
      link.hides == (@with_hiding and @scene.is_marked_hidden(link.name))
    }

    invariant if @scene.has_all_links() and next != object and next is some(parent) {
      @scene.has_object(parent)
    }

    if @known.get(name) is some(known) {
      standing = known
      break
    }

    node = @scene.node(name) else broken_link()
    placement = node.placement else broken_link()
    hides = @with_hiding and @marks.is_marked(node)
    chain.push(Link { name, local: placement.pose, hides })
    next = placement.parent
  }

  for at, link in reverse chain {
    invariant @scene.is_at(link_at(chain, at, next), standing.world)
    invariant every done, it in @known { @scene.is_at(done, it.world) }
    invariant standing.is_hidden == (old self).leaves_out(link_at(chain, at, next))

    spec above = standing.world
    standing = Standing {
      world: standing.world.carry(link.local),
      is_hidden: standing.is_hidden or link.hides,
    }

    proof child_is_carried(@scene, link.name, above, standing.world)
    proof hiding_passes_down(@scene, link.name)
    if keeps_ancestors or at == 0 { @known[link.name] = standing }
  }

  standing
}

// ## Terms for claims

pub spec fn Worlds.leaves_out(self, object: Name?) -> Bool {
  @with_hiding and @scene.is_hidden(object)
}

// Whether `chain` has the names and local poses from `object` up to, but not including, `top`.
spec fn leads_up(scene: Scene, object: Name?, chain: [Link], top: Name?) -> Bool {
  object == link_at(chain, 0, top) and every at, link in chain {
    scene.placement_of(link.name) is some(placement)
      and identical(placement.pose, link.local)
      and placement.parent == link_at(chain, at + 1, top)
  }
}

spec fn link_at(chain: [Link], at: Int, top: Name?) -> Name? {
  if 0 <= at < chain.size { chain[at].name } else { top }
}
