// Gives an item a new id, or a group a new name. The walls and the weights stay, so nothing moves.
import ../laws/places { holds }
import ../laws/renaming { Renaming, is_free, is_new_map }
import ./group_path { GroupPath }
import ./item_list { Item }
import ./tree { Node, join }

pub type RenameError =
  | unknown_id(Text)
  | id_in_use(Text)
  | unknown_group(GroupPath)
  | path_in_use(GroupPath)

RenameError is Shown {
  fn text(self) -> Text {
    match self {
      :unknown_id(id) => "no item has the id {id}"
      :id_in_use(id) => "another item already has the id {id}"
      :unknown_group([]) => "the empty path isn't a group"
      :unknown_group(path) => "no group has the path {path.join("/")}"
      :path_in_use(path) => "another group already has the path {path.join("/")}"
    }
  }
}

pub fn rename_item(root: Node?, id: Str, new_id: Str) -> Node fails RenameError {
  claim if succeeds and new_id != id {
    root is some(node)
      and is_new_map(node, result, :item(id, new_id))
      and is_free(node, :item(id, new_id))
  }

  node = root else fail :unknown_id(id)
  proof renaming.id_is_free(node, id, new_id)
  if not node.has_id(id) { fail :unknown_id(id) }
  if new_id == id { return node }
  if node.has_id(new_id) { fail :id_in_use(new_id) }

  with_id(node, id, new_id)
}

fn with_id(node: Node, id: Str, new_id: Str) -> Node {
  claim is_new_map(node, result, :item(id, new_id))

  match node {
    :leaf(item) => if item.id == id { :leaf(Item { ..item, id: new_id }) } else { node }
    :wall(wall) =>
      join(wall.axis, with_id(wall.first, id, new_id), with_id(wall.second, id, new_id))
  }
}

pub fn rename_group(root: Node?, path: [Text], new_name: Str) -> Node fails RenameError {
  claim if succeeds and path.last() != new_name {
    root is some(node)
      and is_new_map(node, result, :group(path, new_name))
      and is_free(node, :group(path, new_name))
  }

  node = root else fail :unknown_group(path)
  if path.is_empty() or not has_group(node, path) { fail :unknown_group(path) }

  new_path = with_name_at(path, path.size - 1, new_name)
  if new_path == path { return node }

  // The two groups would become one, whose tiles needn't even fill a rectangle.
  if has_group(node, new_path) { fail :path_in_use(new_path) }

  proof renaming.path_is_free(node, path, new_name, new_path)
  with_name(node, path, new_name)
}

fn has_group(node: Node, path: [Text]) -> Bool {
  claim result == holds(node, :group(path))

  match node {
    :leaf(item) => item.group.starts_with(path)
    :wall(wall) => has_group(wall.first, path) or has_group(wall.second, path)
  }
}

fn with_name(node: Node, path: [Text], new_name: Str) -> Node {
  proved require not path.is_empty()
  claim is_new_map(node, result, :group(path, new_name))

  match node {
    :leaf(item) => if item.group.starts_with(path) {
      :leaf(Item { ..item, group: with_name_at(item.group, path.size - 1, new_name) })
    } else {
      node
    }
    :wall(wall) =>
      join(wall.axis, with_name(wall.first, path, new_name), with_name(wall.second, path, new_name))
  }
}

fn with_name_at(take path: GroupPath, at: Size, name: Str) -> GroupPath {
  path[at] = name
  path
}
