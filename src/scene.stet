// A scene is one revision of the stage, seen through at most one layer.
part hiding, locations

import json { Json }
import ./builtins
import ./catalogs { CatalogId, Catalogs }
import ./layers { LayerId, Layers }
import ./names { Name }
import ./nodes { Node, Override, Placement }
import ./poses { Pose }
import ./properties { Properties, Value }
import ./refusal { Refusal }
import ./room { Room }
import ./stage { Revision, Stage }

pub data Scene {
  stage: read Stage,
  revision: Revision,
  layers: read Layers,
  layer: LayerId?,
  catalog: Catalog? = none,  // Without one, `layer` holds all of its own overrides.
}

pub data Catalog { catalogs: read Catalogs, id: CatalogId }

pub fn Scene.override(self, name: Name) -> Override? {
  var holder = try @layer
  if @catalog is some(it) { holder = try it.catalogs.holder(it.id, name, holder) }
  @layers.get(holder, name)
}

// Returns the names that the layer overrides. With a catalog, it may have others too.
fn Scene.possible_overrides(self) -> List<Name> {
  claim every name: Name { @override_of(name) is none or result.has(name) }

  if @catalog is some(it) { return it.catalogs.names(it.id) }
  @layers.names(@layer else return [])
}

// Returns the scene's names, some more than once, along with some that it doesn't have.
pub fn Scene.possible_names(self) -> List<Name> {
  claim every name: Name { not @has(name) or result.has(name) }

  @stage.possible_names() + @possible_overrides()
}

pub fn Scene.overrides(self) -> List<(Name, Override)> {
  claim every item in result { identical(@override_of(item.0), some(item.1)) }
  claim every name: Name {
    @override_of(name) is none or any item in result { item.0 == name }
  }

  @possible_overrides().filter_map(name => (name, try @override(name)))
}

// Returns the node as it is on the stage, without the layer.
pub fn Scene.beneath(self, name: Name) -> Node? { @stage.node(name, @revision) }

pub fn Scene.node(self, name: Name) -> Node? {
  claim @shows(name, result)

  nodes.seen_through(@override(name), @beneath(name))
}

// Returns the nodes that the layer makes different from the stage's.
pub fn Scene.differences(self) -> List<(Name, Node?)> {
  claim every item in result { @shows(item.0, item.1) }
  claim every name: Name {
    @shows(name, @stage.as_of(name, @revision)) or any item in result { item.0 == name }
  }

  var different = List<(Name, Node?)>()
  names = @possible_overrides()
  for at, name in names {
    invariant every done in names[..at] {
      @shows(done, @stage.as_of(done, @revision)) or any item in different { item.0 == done }
    }

    node = @node(name)
    if not nodes.are_identical(node, @beneath(name)) { different.push((name, node)) }
  }

  different
}

pub fn Scene.find(self, name: Name) -> Node {
  @node(name) else fail Refusal(:missing, "there's no object or prop {name}")
}

// Steps through the names that the layer overrides, or only those before `limit`. It never gives
// one of another take's, since a cursor would show it.
pub fn Scene.overridden_after(self, last: Name?, limit: Name? = none) -> Name? {
  layer = try @layer
  if @catalog is some(it) { return it.catalogs.held_after(it.id, layer, last, limit) }
  name = try @layers.name_after(layer, last)
  if limit is some(end) and name >= end { none } else { name }
}

// Steps through the scene's names in order, along with some that it doesn't have.
pub fn Scene.name_after(self, last: Name?) -> Name? {
  on_stage = @stage.name_after(last)
  @overridden_after(last, limit: on_stage) else on_stage
}

pub fn Scene.parent(self, name: Name) -> Name? {
  claim result == @parent_of(name)

  @node(name)?.parent()
}

// A catalog has no index for this or for `instances`, since only a session's scene is asked.
pub fn Scene.children(self, parent: Name) -> List<Name> {
  claim every name: Name { result.has(name) == (@parent_of(name) == parent) }

  var possible = Set.of(@stage.possible_children(parent))
  if @layer is some(layer) { possible.extend(@layers.children(layer, parent)) }
  if @catalog is not none { possible.extend(@possible_overrides()) }
  possible.keys().filter(name => @parent(name) == parent)
}

// Returns these names, and those of everything under them.
pub fn Scene.subtrees(self, roots: [Name]) -> Set<Name> {
  claim every name: Name { result.has(name) == @is_within(roots, name) }

  cataloged = @cataloged_children()
  var found = Set.of(roots), waiting = found.keys()
  while waiting.pop() is some(parent) {
    invariant (every root in roots { found.has(root) })
      and every name in waiting { found.has(name) }
    invariant every name in found { @is_within(roots, name) }
    invariant every name: Name {
      if @parent_of(name) is some(above) and found.has(above) {
        waiting.has(above) or found.has(name)
      }
    }

    var possible = @stage.possible_children(parent)
    if @layer is some(layer) { possible.extend(@layers.children(layer, parent)) }
    if cataloged.get(parent) is some(names) { possible.extend(names) }
    prove every name: Name {
      if @parent_of(name) == parent { possible.has(name) }
    }

    for at, name in possible {
      invariant every other: Name {
        if @parent_of(other) is some(above) and found.has(above) {
          waiting.has(above)
            or found.has(other)
            or (above == parent and not possible[..at].has(other))
        }
      }

      if not found.has(name) and @parent(name) == parent {
        found.add(name)
        waiting.push(name)
      }
    }
  }

  found
}

// Makes the index of parents that a catalog lacks, so that a walk reads its overrides only once.
fn Scene.cataloged_children(self) -> Map<Name, List<Name>> {
  claim every name: Name {
    if @catalog is not none
        and @override_of(name) is not none
        and @parent_of(name) is some(parent) {
      result.get(parent) is some(names) and names.has(name)
    }
  }

  var children = Map<Name, List<Name>>()
  if @catalog is none { return children }
  for name in @possible_overrides() {
    if @parent(name) is some(parent) { children.get_or_insert(parent, []).push(name) }
  }

  children
}

pub fn Scene.instances(self, prop: Name) -> List<Name> {
  claim every name: Name { result.has(name) == (@prop_of(name) == prop) }

  var possible = Set.of(@stage.possible_instances(prop))
  if @layer is some(layer) { possible.extend(@layers.instances(layer, prop)) }
  if @catalog is not none { possible.extend(@possible_overrides()) }
  possible.keys().filter(name => @node(name)?.prop == prop)
}

// It's proved that no query gets here.
pub fn broken_link() -> never { panic("every parent and prop is in its scene") }

// Returns a node's own properties, and those that it gets from its prop.
pub fn Scene.properties(self, node: Node) -> Properties {
  claim every key: Name {
    from_prop = if node.prop is some(prop) { @own_value(prop, key) } else { none }
    identical(result.get(key), node.properties.get(key) else from_prop)
  }

  prop_name = node.prop else return node.properties
  prop = @node(prop_name) else broken_link()
  properties.inherit(node.properties, prop.properties)
}

// What an object passes down to its children.
data Standing { world: Pose, is_hidden: Bool }

// What has been worked out so far, in one scene. Finding what's hidden means reading each
// ancestor's prop, so that's only done if it's asked for.
pub type Worlds {
  pub readonly scene: Scene,
  pub readonly with_hiding: Bool,
  room: Room,
  known: Map<Name, Standing> = Map(),
  props_hidden: Map<Name, Bool> = Map(),
}
  claim every name, standing in @known { @scene.is_at(name, standing.world) }
  claim every name, standing in @known {
    standing.is_hidden == (@with_hiding and @scene.is_hidden(name))
  }
  claim every prop, hides in @props_hidden {
    hides == (@scene.own_value(prop, "hidden") is some(:flag(true)))
  }

pub fn Worlds.new(scene: Scene, room: Room = :ample, with_hiding: Bool = false) -> Worlds {
  Worlds { scene, with_hiding, room }
}

// Returns an object's pose in the world. With none, that's the world's own pose.
pub fn Worlds.pose(edit self, object: Name?) -> Pose {
  claim @scene.is_at(object, result) and identical(@scene, old @scene)
  claim before broken_link() {
    not ((old @scene).has_all_links() and if object is some(name) { (old @scene).has_object(name) })
  }

  @standing(object).world
}

fn Worlds.standing(edit self, object: Name?) -> Standing {
  claim @scene.is_at(object, result.world) and identical(@scene, old @scene)
  claim result.is_hidden == @leaves_out(object)
  claim before broken_link() {
    not ((old @scene).has_all_links() and if object is some(name) { (old @scene).has_object(name) })
  }

  if @room is :scant {
    for waypoint in reverse @waypoints(object) { _ = @work_out(waypoint) }
  }

  @work_out(object)
}

const links_per_waypoint = 256

// Returns ancestors that cut a long chain of parents into short ones, from the nearest up.
fn Worlds.waypoints(self, object: Name?) -> List<Name> {
  claim every name in result { @scene.has_object(name) }

  var waypoints = List<Name>(), next = copy object, links = 0
  while next is some(name) and not @known.has(name) and @scene.parent(name) is some(parent) {
    links += 1
    if links % links_per_waypoint == 0 { waypoints.push(name) }
    next = parent
  }

  waypoints
}

// Works down from the nearest ancestor that's known. With scant room, it keeps just the answer.
fn Worlds.work_out(edit self, object: Name?) -> Standing {
  claim @scene.is_at(object, result.world) and identical(@scene, old @scene)
  claim result.is_hidden == @leaves_out(object)
  claim before broken_link() {
    not ((old @scene).has_all_links() and if object is some(name) { (old @scene).has_object(name) })
  }

  var standing = Standing { world: poses.identity, is_hidden: false }
  var chain = List<Link>(), next = copy object
  proof world_is_at_identity(@scene)  // A chain that meets nothing known ends at the world.
  proof world_is_shown(@scene)
  while next is some(name) {
    invariant identical(standing.world, poses.identity) and @scene.leads_up(object, chain, next)
    invariant every link in chain {
      link.hides == (@with_hiding and @scene.is_marked_hidden(link.name))
    }

    invariant if @scene.has_all_links() and next != object and next is some(parent) {
      @scene.has_object(parent)
    }

    if @known.get(name) is some(known) {
      standing = known
      break
    }

    node = @scene.node(name) else broken_link()
    placement = node.placement else broken_link()
    chain.push(Link { name, local: placement.pose, hides: @hides(node) })
    next = placement.parent
  }

  for at, link in reverse chain {
    invariant @scene.is_at(link_at(chain, at, next), standing.world)
    invariant every done, it in @known { @scene.is_at(done, it.world) }
    invariant standing.is_hidden == (old self).leaves_out(link_at(chain, at, next))

    spec above = standing.world
    standing = Standing {
      world: standing.world.carry(link.local),
      is_hidden: standing.is_hidden or link.hides,
    }

    proof child_is_carried(@scene, link.name, above, standing.world)
    proof hiding_passes_down(@scene, link.name)
    if @room is :ample or at == 0 { @known[link.name] = standing }
  }

  standing
}

// One object in a chain of parents.
data Link { name: Name, local: Pose, hides: Bool }

// Returns whether a node's `hidden` is true, which it may get from its prop.
fn Worlds.hides(edit self, node: Node) -> Bool {
  claim identical(@scene, old @scene)
  claim every name: Name {
    if @scene.shows(name, node) { result == (@with_hiding and @scene.is_marked_hidden(name)) }
  }

  claim before broken_link() { node.prop is some(prop) and not (old @scene).has(prop) }

  if not @with_hiding { return false }
  if node.properties.get("hidden") is some(own) { return builtins.hides(own) }
  prop_name = node.prop else return false
  if @props_hidden.get(prop_name) is some(known) { return known }

  prop = @scene.node(prop_name) else broken_link()
  hides = builtins.hides(prop.properties.get("hidden"))
  if @room is :ample { @props_hidden[prop_name] = hides }
  hides
}

// Returns whether a node is hidden, or is under one that is.
pub fn Worlds.is_hidden(edit self, name: Name, node: Node) -> Bool {
  proved require @scene.shows(name, node)
  claim result == @leaves_out(name) and identical(@scene, old @scene)
  claim before broken_link() { not (old @scene).has_all_links() }

  proof hiding_passes_down(@scene, name)
  @hides(node) or @standing(node.parent()).is_hidden
}

// A node as a client sees it. A prop has just a name, a kind and properties.
pub data Resolved is Json {
  name: Name,
  kind: Kind,
  parent: Name?,
  prop: Name?,
  local: Pose?,
  world: Pose?,
  properties: Properties,  // In order of their names.
}

pub type Kind = object | prop

pub fn Worlds.resolve(edit self, name: Name, node: Node) -> Resolved {
  proved require @scene.shows(name, node)
  claim @scene.resolves_to(name, result) and identical(@scene, old @scene)
  claim before broken_link() { not (old @scene).has_all_links() }

  var world: Pose? = none
  if node.placement is some(placement) {
    above = @pose(placement.parent)
    pose = above.carry(placement.pose)
    proof child_is_carried(@scene, name, above, pose)
    world = pose
  }

  Resolved {
    name,
    kind: if node.is_object() { :object } else { :prop },
    parent: node.parent(),
    prop: node.prop,
    local: node.placement?.pose,
    world,
    properties: properties.sorted(@scene.properties(node)),
  }
}

// ## Terms for claims

pub spec fn Scene.override_of(self, name: Name) -> Override? {
  layer = @layer else return none
  catalog = @catalog else return @layers.row(layer, name)
  holder = catalog.catalogs.holder_of(catalog.id, name, layer) else return none
  @layers.row(holder, name)
}

// The node that the layer's patch, if it has one, applies to.
spec fn Scene.unpatched(self, name: Name) -> Node? {
  match @override_of(name) {
    none | some(:changed(_)) => @stage.as_of(name, @revision)
    some(:added(node)) => node
    some(:removed) => none
  }
}

pub spec fn Scene.has(self, name: Name) -> Bool { @unpatched(name) is not none }

pub spec fn Scene.prop_of(self, name: Name) -> Name? { @unpatched(name)?.prop }

pub spec fn Scene.placement_of(self, name: Name) -> Placement? {
  node = @unpatched(name) else return none
  if @override_of(name) is some(:changed(patch)) {
    patch.placement else node.placement
  } else {
    node.placement
  }
}

// The value that a node has of its own. The layer is stronger than the stage.
pub spec fn Scene.own_value(self, name: Name, key: Name) -> Value? {
  node = @unpatched(name) else return none
  if @override_of(name) is some(:changed(patch)) and patch.properties.has(key) {
    patch.properties[key]
  } else {
    node.properties.get(key)
  }
}

pub spec fn Scene.parent_of(self, name: Name) -> Name? { @placement_of(name)?.parent }

pub spec fn Scene.has_object(self, name: Name) -> Bool { @placement_of(name) is not none }

pub spec fn Scene.has_prop(self, name: Name) -> Bool { @has(name) and not @has_object(name) }

// Whether these names include the roots, and each child of any of them.
spec fn Scene.encloses(self, roots: [Name], names: Set<Name>) -> Bool {
  (every root in roots { names.has(root) }) and every name: Name {
    if @parent_of(name) is some(parent) and names.has(parent) { names.has(name) }
  }
}

// Whether this name is one of the roots, or is anywhere under one.
pub spec fn Scene.is_within(self, roots: [Name], name: Name) -> Bool {
  every names: Set<Name> {
    if @encloses(roots, names) { names.has(name) }
  }
}

pub proof fn nothing_is_within(scene: Scene, roots: [Name]) {
  require roots.is_empty()

  claim every name: Name { not scene.is_within(roots, name) }

  prove scene.encloses(roots, Set<Name>())
}

// Whether this node's parent is an object in the scene, and its prop is a prop there.
pub spec fn Scene.has_links_of(self, name: Name) -> Bool {
  (if @parent_of(name) is some(parent) { @has_object(parent) })
    and if @prop_of(name) is some(prop) { @has_prop(prop) }
}

pub spec fn Scene.has_all_links(self) -> Bool {
  every name: Name { @has_links_of(name) }
}

// Whether this is the scene's node of that name.
pub spec fn Scene.shows(self, name: Name, node: Node?) -> Bool {
  @has(name) == (node is not none)
    and @prop_of(name) == node?.prop
    and identical(@placement_of(name), node?.placement)
    and every key: Name { identical(@own_value(name, key), node?.properties.get(key)) }
}

pub spec fn Scene.has_node_like(self, other: Scene, name: Name) -> Bool {
  @has(name) == other.has(name)
    and @prop_of(name) == other.prop_of(name)
    and identical(@placement_of(name), other.placement_of(name))
    and every key: Name { identical(@own_value(name, key), other.own_value(name, key)) }
}

// Whether both have the same nodes, whichever of them come from a layer.
pub spec fn Scene.looks_like(self, other: Scene) -> Bool {
  every name: Name { @has_node_like(other, name) }
}

pub spec fn Scene.without_layer(self) -> Scene { Scene { ..self, layer: none } }

pub spec fn Scene.stage_at(self, revision: Revision) -> Scene {
  Scene { ..self, revision, layer: none }
}

pub spec fn Scene.is_same_as(self, other: Scene) -> Bool {
  every name: Name {
    identical(@override_of(name), other.override_of(name))
      and identical(@stage.as_of(name, @revision), other.stage.as_of(name, other.revision))
  }
}

// The same, for a scene whose overrides may have been stored at another time.
pub spec fn Scene.is_copy_of(self, other: Scene) -> Bool {
  every name: Name {
    nodes.are_alike(@override_of(name), other.override_of(name))
      and identical(@stage.as_of(name, @revision), other.stage.as_of(name, other.revision))
  }
}

// So a take begins with the nodes that its source had, and is resolved to the same bits.
pub proof fn copies_look_alike(a: Scene, b: Scene) {
  require a.is_copy_of(b)

  claim a.looks_like(b)
}

// **Layers.** Each value comes from the strongest place that sets it.
spec fn Scene.strongest_value(self, name: Name, key: Name) -> Value? {
  from_prop = if @prop_of(name) is some(prop) { @own_value(prop, key) } else { none }
  @own_value(name, key) else from_prop
}

// Whether this is what a client should be told of that node.
pub spec fn Scene.resolves_to(self, name: Name, item: Resolved) -> Bool {
  @has(name)
    and item.name == name
    and (item.kind is :object) == @has_object(name)
    and item.parent == @parent_of(name)
    and item.prop == @prop_of(name)
    and identical(item.local, @placement_of(name)?.pose)
    and (if item.world is some(world) {
      @has_object(name) and @is_at(name, world)
    } else {
      not @has_object(name)
    })
    and every key: Name {
      identical(item.properties.get(key), @strongest_value(name, key))
    }
}

// Everything that a reply says about a scene is worked out from its nodes.
pub proof fn same_scenes_have_the_same_nodes(a: Scene, b: Scene, name: Name) {
  require a.is_same_as(b)

  claim identical(a.node(name), b.node(name))
}

// **Takes.** So a take, whose scene stays the same, is resolved to the same bits on every read.
pub proof fn same_scenes_resolve_alike(a: Scene, b: Scene, name: Name, x: Resolved, y: Resolved) {
  require a.is_same_as(b) or a.looks_like(b)
  require a.resolves_to(name, x), b.resolves_to(name, y)

  claim identical(x, Resolved { ..y, properties: x.properties })
  claim every key: Name { identical(x.properties.get(key), y.properties.get(key)) }

  if x.world is some(first) and y.world is some(second) { has_one_world(a, b, name, first, second) }
}
