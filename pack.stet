// Places a group's new members so that its walls nest as little as they can, whatever that does to
// the shapes. It's for a group that would otherwise be too deep.
import ./core/admit { Guest, admit }
import ./core/arrange { heaviest_first }
import ./core/geometry { Rect, Room }
import ./core/group_path { max_names }
import ./core/item_list { Item }
import ./core/members { Contents, InnerGroups, members_of }
import ./core/tree { Node, deepest_map, most_tiles }
import ./laws/depth
import ./laws/filling {
  all_belong, belong, can_be_joined, count_among, is_plan_for, most_items, size_of, total_size,
}
import ./laws/splitting { only_splits }

// How deep the walls would nest inside each inner group of the group that's `level` deep, if that
// were packed too.
pub type Depths { level: Size, by_name: Map<Text, Size> }

// A member's tile has `outside` walls around it, and its own walls nest `inside` deep.
data Nesting { outside: Size, inside: Size }

pub fn Depths.new(groups: InnerGroups, path: [Text]) -> Depths {
  proved require all_belong(groups, path), total_size(groups) <= most_items, path.size <= max_names
  claim terminates
  decreases (max_names - path.size, 0)

  var by_name = Map<Text, Size>()

  // allow(deep-input): a path has at most `max_names`.
  for name, contents in groups { by_name[name] = least_depth(copy contents, path + [name]) }
  Depths { level: path.size, by_name }
}

fn least_depth(take contents: Contents, path: [Text]) -> Size {
  proved require belong(contents, path), size_of(contents) <= most_items, path.size <= max_names
  decreases (max_names - path.size, 1)

  if contents.newcomers.is_empty() and contents.kept is some(block) { return block.depth() }

  members = members_of(contents, path)
  depths = Depths(members.groups, path)
  plan = depths.pack(members.kept, members.newcomers, Room.of(Rect.sized(0, 0)))

  // Any depth that's over the limit is as bad as any other.
  min(depths.of_plan(plan), deepest_map + 1)
}

// How deep the plan would be with its inner groups packed.
pub fn Depths.of_plan(self, plan: Node) -> Int {
  @nestings(plan).map(tile => tile.outside + tile.inside).max() else never
}

// The deepest newcomers go first, each beside a member where it nests least. No other order or
// choice of members gives a shallower plan.
pub fn Depths.pack(self, kept: Node?, newcomers: [Item], room: Room) -> Node {
  proved require can_be_joined(kept, newcomers)
  claim is_plan_for(result, kept, newcomers)

  var waiting = heaviest_first(newcomers)
  waiting.sort_by_int(item => -@of_member(item))
  var plan = kept else Node.leaf(waiting.remove(0))
  proof splitting.splits_itself(plan)
  while not waiting.is_empty() {
    decreases waiting.size
    invariant can_be_joined(plan, waiting) and if kept is some(node) { only_splits(node, plan) }
    invariant every item: Item {
      count_among(plan, waiting, item) == count_among(kept, newcomers, item)
    }

    spec before = plan
    guests = @take_guests(plan, edit waiting)
    proof depth.shrinkings_are_few(plan.tile_count())
    plan = admit(plan, room, guests)
    proof if kept is some(node) { splitting.splits_twice(node, before, plan) }
  }

  plan
}

// Takes one of the deepest newcomers for each of the members that suit them best.
fn Depths.take_guests(self, plan: Node, edit waiting: List<Item>) -> List<Guest> {
  proved require not waiting.is_empty()
  claim not result.is_empty() and result.map(guest => guest.item) + waiting == old waiting

  deepest = @of_member(waiting[0])
  costs = @nestings(plan).map(tile => tile.outside + max(tile.inside, deepest))
  least = costs.min() else never
  var guests = List<Guest>()
  for host, cost in costs {
    item = waiting.get(guests.size) else break
    if cost == least and @of_member(item) == deepest { guests.push(Guest { host, item }) }
  }

  waiting.remove_range(0, guests.size)
  guests
}

fn Depths.of_member(self, member: Item) -> Size {
  name = member.group.get(@level) else return 0
  @by_name.get(name) else 0
}

fn Depths.nestings(self, plan: Node) -> List<Nesting> {
  claim not result.is_empty()

  var nestings = List<Nesting>()
  @add_nestings(plan, 0, edit nestings)
  nestings
}

fn Depths.add_nestings(self, node: Node, outside: Size, edit nestings: List<Nesting>) {
  proved require outside + node.depth() <= most_tiles
  claim not nestings.is_empty()

  match node {
    :leaf(member) => nestings.push(Nesting { outside, inside: @of_member(member) })
    :wall(wall) => {
      @add_nestings(wall.first, outside + 1, edit nestings)
      @add_nestings(wall.second, outside + 1, edit nestings)
    }
  }
}
