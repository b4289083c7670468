// Places a group's new members so that its walls nest as little as they can, whatever that does to
// the shapes. It's for a group that would otherwise be too deep.
import ./core/admit { Guest, admit }
import ./core/arrange { heaviest_first }
import ./core/geometry { Rect, Room }
import ./core/item_list { Item }
import ./core/members { Contents, InnerGroups, members_of }
import ./core/tree { Node, deepest_map }
import ./laws/depth

// How deep the walls would nest inside each inner group of the group that's `level` deep, if that
// were packed too.
pub type Depths { level: Size, by_name: Map<Text, Size> }

// A member's tile has `outside` walls around it, and its own walls nest `inside` deep.
data Nesting { outside: Size, inside: Size }

pub fn Depths.new(groups: InnerGroups, path: [Text]) -> Depths {
  var by_name = Map<Text, Size>()
  for name, contents in groups { by_name[name] = least_depth(copy contents, path + [name]) }
  Depths { level: path.size, by_name }
}

fn least_depth(take contents: Contents, path: [Text]) -> Size {
  if contents.newcomers.is_empty() and contents.kept is some(block) { return block.depth() }

  members = members_of(contents, path)
  depths = Depths(members.groups, path)
  plan = depths.pack(members.kept, members.newcomers, Room.of(Rect.sized(0, 0)))

  // Any depth that's over the limit is as bad as any other.
  min(depths.of_plan(plan), deepest_map + 1)
}

// How deep the plan would be with its inner groups packed.
pub fn Depths.of_plan(self, plan: Node) -> Size {
  @nestings(plan).map(tile => tile.outside + tile.inside).max() else never
}

// The deepest newcomers go first, each beside a member where it nests least. No other order or
// choice of members gives a shallower plan.
pub fn Depths.pack(self, kept: Node?, newcomers: [Item], room: Room) -> Node {
  var waiting = heaviest_first(newcomers)
  waiting.sort_by_int(item => -@of_member(item))
  var plan = kept else Node.leaf(waiting.remove(0))
  while not waiting.is_empty() {
    guests = @take_guests(plan, edit waiting)
    proof depth.shrinkings_are_few(plan.tile_count())
    plan = admit(plan, room, guests)
  }

  plan
}

// Takes one of the deepest newcomers for each of the members that suit them best.
fn Depths.take_guests(self, plan: Node, edit waiting: List<Item>) -> List<Guest> {
  deepest = @of_member(waiting[0])
  costs = @nestings(plan).map(tile => tile.outside + max(tile.inside, deepest))
  least = costs.min() else never
  var guests = List<Guest>()
  for host, cost in costs {
    item = waiting.get(guests.size) else break
    if cost == least and @of_member(item) == deepest { guests.push(Guest { host, item }) }
  }

  waiting.remove_range(0, guests.size)
  guests
}

fn Depths.of_member(self, member: Item) -> Size {
  name = member.group.get(@level) else return 0
  @by_name.get(name) else 0
}

fn Depths.nestings(self, plan: Node) -> List<Nesting> {
  var nestings = List<Nesting>()
  @add_nestings(plan, 0, edit nestings)
  nestings
}

fn Depths.add_nestings(self, node: Node, outside: Size, edit nestings: List<Nesting>) {
  match node {
    :leaf(member) => nestings.push(Nesting { outside, inside: @of_member(member) })
    :wall(wall) => {
      @add_nestings(wall.first, outside + 1, edit nestings)
      @add_nestings(wall.second, outside + 1, edit nestings)
    }
  }
}
