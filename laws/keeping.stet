// Whatever stays keeps its place when a map gets its new weights.
import ../core/geometry { Axis }
import ../core/group_path { GroupPath, is_within }
import ../core/heirs { Heirs, are_among, has_heirs, is_due }
import ../core/item_list { Item, Listings, times_listed }
import ../core/tree { Node, count_in }
import ./grouping { is_whole, share_only }
import ./places { Place, are_apart, holds, is_member, place_of, surrounds, uses_of }
import ./sides { keeps_walls, separates }
import ./soundness
import ./splitting { keeps_places }
import ./stayers { any_stays }

// Listings are only taken out, and only for places that are in `kept`.
pub spec fn takes_only(kept: Node?, heirs: Heirs, before: Listings, after: Listings) -> Bool {
  (every id: Text {
    after.get(id) == before.get(id) or (kept is not none and not after.has(id))
  })
    and every place: Place {
      if is_due(place, heirs, before) { is_due(place, heirs, after) or is_in(kept, place) }
    }
}

// `kept` has each of the node's places that's due, with the same walls between them. As a part of
// the group at `outer`, it has no member that the node didn't.
pub spec fn keeps_due(
  node: Node,
  kept: Node?,
  outer: [Text],
  heirs: Heirs,
  unplaced: Listings,
) -> Bool {
  has_due(node, kept, outer, heirs, unplaced)
    and parts_due(node, kept, heirs, unplaced)
    and adds_no_member(node, kept, outer)
}

spec fn has_due(node: Node, kept: Node?, outer: [Text], heirs: Heirs, unplaced: Listings) -> Bool {
  every place: Place {
    if holds(node, place) and not surrounds(place, outer) and is_due(place, heirs, unplaced) {
      is_in(kept, place)
    }
  }
}

spec fn parts_due(node: Node, kept: Node?, heirs: Heirs, unplaced: Listings) -> Bool {
  every a: Place {
    every b: Place {
      every axis: Axis {
        if separates(node, a, b, axis)
            and are_apart(a, b)
            and is_due(a, heirs, unplaced)
            and is_due(b, heirs, unplaced) {
          kept is some(now) and separates(now, a, b, axis)
        }
      }
    }
  }
}

spec fn adds_no_member(node: Node, kept: Node?, outer: [Text]) -> Bool {
  now = kept else return true
  is_whole(now) and is_within(now.group(), outer) and every place: Place {
    if is_member(place, outer) and holds(now, place) { holds(node, place) }
  }
}

spec fn is_in(kept: Node?, place: Place) -> Bool { kept is some(node) and holds(node, place) }

pub proof fn leaf_is_kept(node: Node, kept: Node?, heirs: Heirs, unplaced: Listings) {
  require node is :leaf(item) and match kept {
    some(now) => now is :leaf(stayer) and place_of(stayer) == place_of(item)
    none => not is_due(place_of(item), heirs, unplaced)
  }

  claim keeps_due(node, kept, node.group(), heirs, unplaced)
}

pub proof fn wall_is_kept(
  node: Node,
  first: Node?,
  second: Node?,
  kept: Node?,
  heirs: Heirs,
  before: Listings,
  between: Listings,
) {
  require is_whole(node), every id: Text { uses_of(node, id) <= 1 }
  require takes_only(first, heirs, before, between)
  require node is :wall(wall)
    and keeps_due(wall.first, first, wall.group, heirs, before)
    and keeps_due(wall.second, second, wall.group, heirs, between)
    and if first is some(a) and second is some(b) {
      kept is some(now)
        and now is :wall(other)
        and other.axis == wall.axis
        and identical(other.first, a)
        and identical(other.second, b)
    } else {
      identical(kept, first else second)
    }

  claim keeps_due(node, kept, node.group(), heirs, before)

  if node is :wall(wall) {
    if first is some(a) {
      share_no_member(a, wall.second, wall.group)
      if second is some(b) { share_no_member(a, b, wall.group) }
    }

    places.apart_are_inside(node)
  }
}

// Two blocks with different members have nothing else in common either.
pub proof fn share_no_member(a: Node, b: Node, outer: GroupPath) {
  require is_within(a.group(), outer), is_within(b.group(), outer)
  require every place: Place {
    not (is_member(place, outer) and holds(a, place) and holds(b, place))
  }

  claim every place: Place {
    if holds(a, place) and holds(b, place) { surrounds(place, outer) }
  }

  claim share_only(a, b, outer)

  places.holds_member(a, outer)
  places.holds_member(b, outer)
}

// If anything in a node is kept, so are the groups around it.
pub proof fn groups_are_kept(
  node: Node,
  kept: Node?,
  outer: GroupPath,
  heirs: Heirs,
  unplaced: Listings,
) {
  require kept is not none,
    is_within(node.group(), outer),
    keeps_due(node, kept, node.group(), heirs, unplaced)
  claim keeps_due(node, kept, outer, heirs, unplaced)

  places.holds_within(node)
  if kept is some(now) { places.holds_within(now) }
  prove has_due(node, kept, outer, heirs, unplaced)
}

pub proof fn heir_is_kept(
  node: Node,
  heir: Node?,
  outer: GroupPath,
  heirs: Heirs,
  unplaced: Listings,
) {
  require is_within(node.group(), outer), keeps_due(node, none, node.group(), heirs, unplaced)
  require if heir is some(now) {
    now is :leaf(item)
      and outer.size < node.group().size
      and is_within(item.group, node.group()[..outer.size + 1])
  }

  require every path: GroupPath {
    if is_within(node.group(), path)
        and path.size > outer.size
        and is_due(:group(path), heirs, unplaced) {
      heir is some(now) and is_within(now.group(), path)
    }
  }

  claim keeps_due(node, heir, outer, heirs, unplaced)

  places.holds_within(node)
}

// Everything that the next map has was due, so it has been kept if the last map had it.
proof fn all_were_due(after: Node?, items: [Item], heirs: Heirs, listings: Listings) {
  require every item: Item { count_in(after, item) == items.count_of(item) }
  require are_listed(items, heirs, listings)
  claim every place: Place {
    if is_in(after, place) and place != :group([]) { is_due(place, heirs, listings) }
  }

  if after is some(now) { places.holds_items(now) }
}

spec fn are_listed(items: [Item], heirs: Heirs, listings: Listings) -> Bool {
  (every item in items {
    times_listed(listings, item) == 1 and has_heirs(heirs, item, item.group.size)
  }) and are_among(heirs, items)
}

pub proof fn keeps_all_walls(
  before: Node?,
  kept: Node?,
  after: Node?,
  items: [Item],
  heirs: Heirs,
  listings: Listings,
) {
  require every item: Item { count_in(after, item) == items.count_of(item) }
  require are_listed(items, heirs, listings)
  require if before is some(was) { keeps_due(was, kept, [], heirs, listings) } else { kept is none }
  require if kept is some(node) { after is some(now) and keeps_places(node, now) }
  claim keeps_walls(before, after)
  claim any_stays(before, after) == (kept is not none)

  all_were_due(after, items, heirs, listings)
  if kept is some(node) {
    places.holds_member(node, [])
    prove holds(node, place_of(soundness.items_in(node)[0])) by { places.holds_items(node) }
  }
}
