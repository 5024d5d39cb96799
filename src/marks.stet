// Finds whether a node is marked hidden, by its own `hidden` or its prop's. What's under a marked
// object is hidden too, which is left to `Worlds`.
import ./builtins
import ./names { Name }
import ./nodes { Node }
import ./room { Room }
import ./scene { broken_link, Scene }

// With ample room, each prop is read only once.
pub type Marks { pub readonly scene: Scene, room: Room, of_props: Map<Name, Bool> = Map() }
  claim every prop, is_marked in @of_props {
    is_marked == (@scene.own_value(prop, "hidden") is some(:flag(true)))
  }

pub fn Marks.new(scene: Scene, room: Room) -> Marks { Marks { scene, room } }

pub fn Marks.is_marked(edit self, node: Node) -> Bool {
  claim identical(@scene, old @scene)
  claim every name: Name {
    if @scene.shows(name, node) { result == @scene.is_marked_hidden(name) }
  }

  claim before broken_link() { node.prop is some(prop) and not (old @scene).has(prop) }

  if builtins.hidden(node.properties) is some(own) { return own }
  prop_name = node.prop else return false
  if @of_props.get(prop_name) is some(known) { return known }

  prop = @scene.node(prop_name) else broken_link()
  is_marked = builtins.hidden(prop.properties) == true
  if @room is :ample { @of_props[prop_name] = is_marked }
  is_marked
}
