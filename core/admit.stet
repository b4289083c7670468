// Splits tiles to make room for newcomers.
import ../laws/depth { most_shrinkings, shrinkings }
import ../laws/places
import ../laws/splitting { only_splits }
import ./arrange { arrange, heaviest_first }
import ./geometry { Room }
import ./item_list { Item }
import ./tree { Node, deepest_map, join, most_tiles }

// Below this level, guests go to the side with fewer tiles, whichever host they wanted. That leaves
// enough levels to reach a tile, and to arrange any guests in it.
const deepest_choice = deepest_map - 3 * most_shrinkings

// `host` is the position, in the order of `Node.tiles`, of the tile that's to be split.
pub data Guest { host: Size, item: Item }

// Splits each host's tile among itself and its guests, who have to be in order of their hosts.
// `start` is the position of the node's first tile, and `level` is how many walls are around it.
pub fn admit(node: Node, room: Room, guests: [Guest], start: Int = 0, level: Size = 0) -> Node {
  spec weight = node.weight() + guests.sum(guest => guest.item.weight)
  spec tile_count = node.tile_count() + guests.size
  proved require weight <= Int.max_value(), 0 <= start, start + tile_count <= most_tiles
  proved require guests.is_empty()
    or level + shrinkings(node.tile_count()) <= deepest_choice + most_shrinkings
  claim level + result.depth() <= max(level + node.depth(), deepest_map)
  claim result.weight() == weight and result.tile_count() == tile_count
  claim every item: Item {
    result.count_of(item) == node.count_of(item) + guests.count(guest => guest.item == item)
  }

  claim only_splits(node, result)

  proof splitting.splits_itself(node)
  if guests.is_empty() { return node }

  match node {
    :leaf(host) => {
      split = arrange(heaviest_first(guests.map(guest => guest.item) + [copy host]), room)
      proof places.holds_items(split)
      proof depth.shrinkings_are_few(split.weight())
      proof depth.shrinkings_are_few(split.tile_count())
      split
    }
    :wall(wall) => {
      middle = start + wall.first.tile_count()
      count = if level < deepest_choice {
        guests.count(guest => guest.host < middle)
      } else if wall.first.tile_count() <= wall.second.tile_count() {
        guests.size
      } else {
        0
      }

      proof depth.shrinks(wall.first.tile_count(), wall.tile_count)
      proof depth.shrinks(wall.second.tile_count(), wall.tile_count)
      (first_guests, second_guests) = (guests[..count], guests[count..])

      // The new walls have to suit the rooms as they'll be once everyone has moved in.
      first_weight = wall.first.weight() + first_guests.sum(guest => guest.item.weight)
      second_weight = wall.second.weight() + second_guests.sum(guest => guest.item.weight)
      (first_room, second_room) = room.divide(wall.axis, first_weight, first_weight + second_weight)
      first = admit(wall.first, first_room, first_guests, start, level + 1)
      second = admit(wall.second, second_room, second_guests, middle, level + 1)
      join(wall.axis, first, second)
    }
  }
}
