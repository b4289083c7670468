// Puts a block of newcomers beside one member of a group whose members all weigh 0. The block gets
// the group's whole room for now, so it looks the same wherever it's put.
import ../laws/grouping { is_whole, share_only }
import ../laws/places { Place, holds }
import ../laws/splitting { splits_members }
import ./geometry { Axis }
import ./group_path { GroupPath, is_within }
import ./item_list { Item }
import ./tree { Node, join, most_tiles }

// `host` is the position of the member's first tile, and `axis` is that of the new wall.
pub data Lodging { host: Size, axis: Axis }

// Both the node and the block are in the group at `path`. The node's first tile is at `start`.
pub fn lodge(node: Node, block: Node, path: [Text], lodging: Lodging, start: Size = 0) -> Node {
  proved require node.weight() + block.weight() <= Int.max_value()
  proved require start + node.tile_count() + block.tile_count() <= most_tiles
  proved require is_within(node.group(), path), is_within(block.group(), path)
  proved require is_whole(node), is_whole(block), share_only(node, block, path)
  claim result.weight() == node.weight() + block.weight()
  claim result.tile_count() == node.tile_count() + block.tile_count()
  claim every item: Item {
    result.count_of(item) == node.count_of(item) + block.count_of(item)
  }

  claim every place: Place {
    holds(result, place) == (holds(node, place) or holds(block, place))
  }

  claim is_whole(result) and result.group() == path and splits_members(node, result)

  proof splitting.splits_itself(node)
  if node is :wall(wall) and wall.group.size == path.size {
    middle = start + wall.first.tile_count()
    return if lodging.host < middle {
      join(wall.axis, lodge(wall.first, block, path, lodging, start), wall.second)
    } else {
      join(wall.axis, wall.first, lodge(wall.second, block, path, lodging, middle))
    }
  }

  lodged = join(lodging.axis, node, copy block)

  // Both sides are in the new wall's group, and they share none that's inside the one at `path`.
  proof places.holds_within(node)
  proof places.holds_within(block)
  lodged
}
