// Pages out the objects and props that differ between two scenes.
import json { Json }
import ./names { Name }
import ./nodes
import ./pages { Page, Paging }
import ./resolved { resolve, Resolved, resolves_to }
import ./room { Room }
import ./scene { Scene }
import ./views { View }
import ./worlds { Worlds }

data Item {
  name: Name,
  before: Resolved?,
  after: Resolved?,
  placement: Bool,
  properties: List<Name>,
}

Item is Json { writes_null = true }

// Returns the stamps that the two scenes had at the first page, if this is a later one.
pub fn stamps(paging: Paging) -> (Str?, Str?) {
  both = paging.stamp() else return (none, none)
  (first, second) = both.cut(',')
  (first, second)
}

pub fn page(before: View, after: View, paging: Paging, room: Room) -> Page {
  var old_names = Names(before.scene), new_names = Names(after.scene)
  var old_worlds = Worlds(before.scene, room), new_worlds = Worlds(after.scene, room)
  pages.collect(
    paging,
    "{before.stamp},{after.stamp}",
    room,
    last => earlier(old_names.after(last), new_names.after(last)),
    name => {
      json.encode(try compare(edit old_worlds, edit new_worlds, name))
    },
  )
}

// Returns none if the node is the same in both, whatever its ancestors and its prop are like.
fn compare(edit before: Worlds, edit after: Worlds, name: Name) -> Item? {
  claim (result is none) == before.scene.has_node_like(after.scene, name)
  claim if result is some(item) {
    item.name == name and item.describes(before.scene, after.scene)
  }

  claim identical(before.scene, old before.scene) and identical(after.scene, old after.scene)

  (was, now) = (before.scene.node(name), after.scene.node(name))
  difference = try nodes.difference(was, now)
  Item {
    name,
    before: if was is some(node) { resolve(edit before, name, node) } else { none },
    after: if now is some(node) { resolve(edit after, name, node) } else { none },
    placement: difference.placement,
    properties: difference.properties,
  }
}

// Whether this is what a client should be told of a node that differs.
spec fn Item.describes(self, before: Scene, after: Scene) -> Bool {
  (if @before is some(was) { resolves_to(before, @name, was) } else { not before.has(@name) })
    and (if @after is some(now) { resolves_to(after, @name, now) } else { not after.has(@name) })
    and @placement != identical(before.placement_of(@name), after.placement_of(@name))
    and every key: Name {
      @properties.has(key) != identical(before.own_value(@name, key), after.own_value(@name, key))
    }
}

// Steps through one scene's names. Finding a take's next name can mean passing thousands of other
// takes', so it's kept until the other scene has caught up.
type Names { scene: Scene, has_begun: Bool = false, next: Name? = none }

fn Names.new(scene: Scene) -> Names { Names { scene } }

fn Names.after(edit self, last: Name?) -> Name? {
  if not @has_begun or @next == last { @next = @scene.name_after(last) }
  @has_begun = true
  @next
}

fn earlier(a: Name?, b: Name?) -> Name? {
  if a is some(first) and b is some(second) and second < first { b } else { a else b }
}
