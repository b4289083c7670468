// Splits tiles to make room for newcomers.
import ../laws/stayers { holds, separates }
import ./arrange { arrange, heaviest_first }
import ./geometry { Axis, Room }
import ./item_list { Item }
import ./tree { Node, join }

// `host` is the position, in the order of `Node.tiles`, of the tile that's to be split.
pub data Guest { host: Size, item: Item }

// Splits each host's tile among itself and its guests, who have to be in order of their hosts.
// `start` is the position of the node's first tile.
pub fn admit(node: Node, room: Room, guests: [Guest], start: Int = 0) -> Node {
  spec weight = node.weight() + guests.sum(guest => guest.item.weight)
  spec tile_count = node.tile_count() + guests.size
  proved require weight <= Int.max_value(), 0 <= start, start + tile_count <= 1 << 56
  claim result.weight() == weight and result.tile_count() == tile_count
  claim every item: Item {
    result.count_of(item) == node.count_of(item) + guests.count(guest => guest.item == item)
  }

  claim every id: Text {
    if holds(node, id) { holds(result, id) }
  }

  claim every a: Text {
    every b: Text {
      every axis: Axis {
        if separates(node, a, b, axis) { separates(result, a, b, axis) }
      }
    }
  }

  if guests.is_empty() { return node }

  match node {
    :leaf(host) => {
      split = arrange(heaviest_first(guests.map(guest => guest.item) + [host]), room)
      proof stayers.holds_items(split)
      prove split.count_of(host) > 0
      split
    }
    :wall(wall) => {
      middle = start + wall.first.tile_count()
      count = guests.count(guest => guest.host < middle)
      (first_guests, second_guests) = (guests[..count], guests[count..])

      // The new walls have to suit the rooms as they'll be once everyone has moved in.
      first_weight = wall.first.weight() + first_guests.sum(guest => guest.item.weight)
      second_weight = wall.second.weight() + second_guests.sum(guest => guest.item.weight)
      (first_room, second_room) = room.divide(wall.axis, first_weight, first_weight + second_weight)
      first = admit(wall.first, first_room, first_guests, start)
      second = admit(wall.second, second_room, second_guests, middle)
      join(wall.axis, first, second)
    }
  }
}
