// Gives an item a new id. The walls and the weights stay, so nothing moves.
import ./item_list { Item }
import ./tree { Node, join }

pub type RenameError = unknown_id(Text) | id_in_use(Text)

RenameError is Shown {
  fn text(self) -> Text {
    match self {
      :unknown_id(id) => "no item has the id {id}"
      :id_in_use(id) => "another item already has the id {id}"
    }
  }
}

pub fn rename_item(root: Node?, id: Str, new_id: Str) -> Node fails RenameError {
  node = root else fail :unknown_id(id)
  if not has_item(node, id) { fail :unknown_id(id) }
  if new_id == id { return node }
  if has_item(node, new_id) { fail :id_in_use(new_id) }

  with_id(node, id, new_id)
}

fn has_item(node: Node, id: Str) -> Bool {
  match node {
    :leaf(item) => item.id == id
    :wall(wall) => has_item(wall.first, id) or has_item(wall.second, id)
  }
}

fn with_id(node: Node, id: Str, new_id: Str) -> Node {
  match node {
    :leaf(item) => if item.id == id { :leaf(Item { ..item, id: new_id }) } else { node }
    :wall(wall) =>
      join(wall.axis, with_id(wall.first, id, new_id), with_id(wall.second, id, new_id))
  }
}
