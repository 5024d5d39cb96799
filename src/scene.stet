// A scene is one revision of the stage, seen through at most one layer.
part hiding, locations, scene_terms

import ./catalogs { CatalogId, Catalogs }
import ./layers { LayerId, Layers }
import ./names { Name }
import ./nodes { Node, Override, Placement }
import ./poses { Pose }
import ./properties { Properties, Value }
import ./refusal { Refusal }
import ./stage { Revision, Stage }

pub data Scene {
  stage: read Stage,
  revision: Revision,
  layers: read Layers,
  layer: LayerId?,
  catalog: Catalog? = none,  // Without one, `layer` holds all of its own overrides.
}

pub data Catalog { catalogs: read Catalogs, id: CatalogId }

pub fn Scene.override(self, name: Name) -> Override? {
  var holder = try @layer
  if @catalog is some(it) { holder = try it.catalogs.holder(it.id, name, holder) }
  @layers.get(holder, name)
}

// Returns the names that the layer overrides. With a catalog, it may have others too.
fn Scene.possible_overrides(self) -> List<Name> {
  claim every name: Name { @override_of(name) is none or result.has(name) }

  if @catalog is some(it) { return it.catalogs.names(it.id) }
  @layers.names(@layer else return [])
}

// Returns the scene's names, some more than once, along with some that it doesn't have.
pub fn Scene.possible_names(self) -> List<Name> {
  claim every name: Name { not @has(name) or result.has(name) }

  @stage.possible_names() + @possible_overrides()
}

pub fn Scene.overrides(self) -> List<(Name, Override)> {
  claim every item in result { identical(@override_of(item.0), some(item.1)) }
  claim every name: Name {
    @override_of(name) is none or any item in result { item.0 == name }
  }

  @possible_overrides().filter_map(name => (name, try @override(name)))
}

// Returns the node as it is on the stage, without the layer.
pub fn Scene.beneath(self, name: Name) -> Node? { @stage.node(name, @revision) }

pub fn Scene.node(self, name: Name) -> Node? {
  claim @shows(name, result)

  nodes.seen_through(@override(name), @beneath(name))
}

// Returns the nodes that the layer makes different from the stage's.
pub fn Scene.differences(self) -> List<(Name, Node?)> {
  claim every item in result { @shows(item.0, item.1) }
  claim every name: Name {
    @shows(name, @stage.as_of(name, @revision)) or any item in result { item.0 == name }
  }

  var different = List<(Name, Node?)>()
  names = @possible_overrides()
  for at, name in names {
    invariant every done in names[..at] {
      @shows(done, @stage.as_of(done, @revision)) or any item in different { item.0 == done }
    }

    node = @node(name)
    if not nodes.is_same_node_in_any_order(node, @beneath(name)) { different.push((name, node)) }
  }

  different
}

pub fn Scene.find(self, name: Name) -> Node {
  @node(name) else fail Refusal(:missing, "there's no object or prop {name}")
}

// Steps through the names that the layer overrides, or only those before `limit`. It never gives
// one of another take's, since a cursor would show it.
pub fn Scene.overridden_after(self, last: Name?, limit: Name? = none) -> Name? {
  layer = try @layer
  if @catalog is some(it) { return it.catalogs.held_after(it.id, layer, last, limit) }
  name = try @layers.name_after(layer, last)
  if limit is some(end) and name >= end { none } else { name }
}

// Steps through the scene's names in order, along with some that it doesn't have.
pub fn Scene.name_after(self, last: Name?) -> Name? {
  on_stage = @stage.name_after(last)
  @overridden_after(last, limit: on_stage) else on_stage
}

pub fn Scene.parent(self, name: Name) -> Name? {
  claim result == @parent_of(name)

  @node(name)?.parent()
}

pub fn Scene.children(self, parent: Name) -> List<Name> {
  claim every name: Name { result.has(name) == (@parent_of(name) == parent) }

  possible = Set.of(@possible_children(parent, @cataloged_children()))
  possible.keys().filter(name => @parent(name) == parent)
}

// Returns these names, and those of everything under them.
pub fn Scene.subtrees(self, roots: [Name]) -> Set<Name> {
  claim every name: Name { result.has(name) == @is_within(roots, name) }

  cataloged = @cataloged_children()
  var found = Set.of(roots), waiting = found.keys()
  while waiting.pop() is some(parent) {
    invariant (every root in roots { found.has(root) })
      and every name in waiting { found.has(name) }
    invariant every name in found { @is_within(roots, name) }
    invariant every name: Name {
      if @parent_of(name) is some(above) and found.has(above) {
        waiting.has(above) or found.has(name)
      }
    }

    possible = @possible_children(parent, cataloged)
    for at, name in possible {
      invariant every other: Name {
        if @parent_of(other) is some(above) and found.has(above) {
          waiting.has(above)
            or found.has(other)
            or (above == parent and not possible[..at].has(other))
        }
      }

      if not found.has(name) and @parent(name) == parent {
        found.add(name)
        waiting.push(name)
      }
    }
  }

  found
}

// Returns a parent's children, some more than once, along with names that other scenes have there.
fn Scene.possible_children(self, parent: Name, cataloged: Map<Name, List<Name>>) -> List<Name> {
  proved require @has_cataloged_children(cataloged)
  claim every name: Name {
    if @parent_of(name) == parent { result.has(name) }
  }

  var possible = @stage.possible_children(parent)
  if @layer is some(layer) { possible.extend(@layers.children(layer, parent)) }
  if cataloged.get(parent) is some(names) { possible.extend(names) }
  possible
}

// The stage and a layer each have an index of parents, but a catalog doesn't. This makes one, so
// that a walk reads a take's overrides only once. It's empty for a scene that has no catalog.
fn Scene.cataloged_children(self) -> Map<Name, List<Name>> {
  claim @has_cataloged_children(result)

  var children = Map<Name, List<Name>>()
  if @catalog is none { return children }
  for name in @possible_overrides() {
    if @parent(name) is some(parent) { children.get_or_insert(parent, []).push(name) }
  }

  children
}

// A catalog has no index of props either, so in a take this reads every override.
pub fn Scene.instances(self, prop: Name) -> List<Name> {
  claim every name: Name { result.has(name) == (@prop_of(name) == prop) }

  var possible = Set.of(@stage.possible_instances(prop))
  if @layer is some(layer) { possible.extend(@layers.instances(layer, prop)) }
  if @catalog is not none { possible.extend(@possible_overrides()) }
  possible.keys().filter(name => @node(name)?.prop == prop)
}

// It's proved that no query gets here.
pub fn broken_link() -> never { panic("every parent and prop is in its scene") }

// Returns a node's own properties, and those that it gets from its prop.
pub fn Scene.properties(self, node: Node) -> Properties {
  claim every key: Name {
    from_prop = if node.prop is some(prop) { @own_value(prop, key) } else { none }
    identical(result.get(key), node.properties.get(key) else from_prop)
  }

  prop_name = node.prop else return node.properties
  prop = @node(prop_name) else broken_link()
  properties.inherit(node.properties, prop.properties)
}
