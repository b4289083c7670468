// Chooses the member to split for each newcomer. Only looks depend on the choice, and no rule does.
import random
import ../core/admit { Guest }
import ../core/geometry { Room }
import ../core/item_list { Item }
import ../core/tree { Node, join_either, most_tiles }
import ../core/weightless { could_be_placeholder }
import ./estimate { Aspect, divide, mass_of, thinness }

// Trying every tile for every newcomer would be quadratic, so a large map is sampled.
const sample_size = 32

// Hosts that are too heavy are tried as well, in case all those of the right weight are buried.
const heavy_sample_size = 8

// A split gives good shapes if the host weighs about as much as its guest, or a few times more.
const lightest_host = 0.5
const heaviest_host = 6.0

// What a wall around a host adds to its cost, if there's one tile on its other side. This keeps a
// stream of newcomers from digging one ever deeper branch, which squeezes those tiles into slivers.
const cost_per_level = 1.2

type Host {
  position: Size,
  mass: F64,
  thinness: F64,
  depth_cost: F64,
  guest_mass: F64 = 0.0,
  lightest_guest: F64 = 0.0,
}

// `root` has the members of a group that's `level` deep, with stand-ins for its inner groups. The
// newcomers have to be heaviest first. The guests are returned in order of their hosts.
//
// A group that could be a placeholder is passed over, unless there's no other member.
pub fn choose_hosts(root: Node, level: Size, room: Room, newcomers: [Item]) -> List<Guest> {
  claim every item: Item {
    result.count(guest => guest.item == item) == newcomers.count_of(item)
  }

  claim result.size == newcomers.size
  claim result.sum(guest => guest.item.weight) == newcomers.sum(item => item.weight)

  if root.longest_path() <= level { return choose_tiles(root, room, newcomers) }

  var positions = List<Size>()
  others = without_placeholders(root, level, 0, edit positions)
    else return newcomers.map(item => Guest { host: 0, item })
  choose_tiles(others, room, newcomers).map(guest => Guest { ..guest, host: positions[guest.host] })
}

// Leaves out each member that could be a placeholder, and adds the position that each remaining
// one had. The node's first tile is at `start`.
fn without_placeholders(node: Node, level: Size, start: Size, edit positions: List<Size>) -> Node? {
  proved require start + node.tile_count() <= most_tiles
  claim (result?.weight() else 0) <= node.weight()
    and (result?.tile_count() else 0) <= node.tile_count()
  claim positions.size == (old positions).size + (result?.tile_count() else 0)

  match node {
    :leaf(_) => {
      if could_be_placeholder(node, level) { return none }

      positions.push(start)
      copy node
    }
    :wall(wall) => {
      first = without_placeholders(wall.first, level, start, edit positions)
      second =
        without_placeholders(wall.second, level, start + wall.first.tile_count(), edit positions)
      join_either(wall.axis, first, second)
    }
  }
}

fn choose_tiles(root: Node, room: Room, newcomers: [Item]) -> List<Guest> {
  claim every item: Item {
    result.count(guest => guest.item == item) == newcomers.count_of(item)
  }

  claim result.size == newcomers.size
  claim result.sum(guest => guest.item.weight) == newcomers.sum(item => item.weight)
  claim every guest in result { guest.host < root.tile_count() }

  var hosts = List<Host>()
  add_hosts(root, F64(room.width()) / F64(room.height()), 1.0, edit hosts)
  hosts.sort_by(host => host.mass)

  growth = 1.0 + newcomers.sum(item => F64(item.weight)) / mass_of(F64(root.weight()))
  var guests = List<Guest>(), rng = random.new(u64(hosts.size)), best = 0
  for done, item in newcomers {
    invariant every other: Item {
      guests.count(guest => guest.item == other) == newcomers[..done].count_of(other)
    }

    invariant 0 <= best < hosts.size
    invariant every host in hosts { host.position < root.tile_count() }
    invariant every guest in guests { guest.host < root.tile_count() }

    mass = mass_of(F64(item.weight))

    // The last newcomer's host is always tried, since small newcomers do best side by side.
    options = sample(hosts, mass, edit rng) + [best]
    best = options.min_by(at => hosts[at].cost(mass, growth)) else panic("there is an option")
    hosts[best].guest_mass += mass
    hosts[best].lightest_guest = mass
    guests.push(Guest { host: hosts[best].position, item })
  }

  guests.sort_by_int(guest => guest.host)
  guests
}

fn add_hosts(node: Node, aspect: Aspect, depth_cost: F64, edit hosts: List<Host>) {
  claim hosts.size == (old hosts).size + node.tile_count()
  claim if every host in old hosts { host.position < (old hosts).size } {
    every host in hosts { host.position < hosts.size }
  }

  match node {
    :leaf(item) => {
      mass = mass_of(F64(item.weight))
      hosts.push(Host { position: hosts.size, mass, thinness: thinness(aspect), depth_cost })
    }
    :wall(wall) => {
      (first, second) =
        divide(aspect, wall.axis, F64(wall.first.weight()), F64(wall.second.weight()))
      add_hosts(wall.first, first, depth_cost * cost_beside(wall.second), edit hosts)
      add_hosts(wall.second, second, depth_cost * cost_beside(wall.first), edit hosts)
    }
  }
}

// A wall costs less if many tiles share its other side, as they do in a squarified map, which is
// deep but has no slivers.
fn cost_beside(other: Node) -> F64 { cost_per_level.pow(1.0 / F64(other.tile_count())) }

// Returns some hosts of about the right weight, or the nearest to it, and a few heavier ones.
// `hosts` is lightest first.
fn sample(hosts: [Host], mass: F64, edit rng: random.Rng) -> List<Int> {
  claim every at in result { 0 <= at < hosts.size }

  lightest = hosts.partition_point(host => host.mass < mass * lightest_host)
  heaviest = lightest + hosts[lightest..].partition_point(host => host.mass <= mass * heaviest_host)
  start = max(lightest - sample_size / 2, 0)
  end = min(heaviest + sample_size / 2, hosts.size)
  pick(start, end, sample_size, edit rng) + pick(end, hosts.size, heavy_sample_size, edit rng)
}

// Returns `size` positions from the range, or all of them if there are no more than that.
fn pick(start: Size, end: Size, size: Size, edit rng: random.Rng) -> List<Int> {
  proved require start <= end
  claim every at in result { start <= at < end }

  count = end - start
  if count <= size { return List.filled_by(count, at => start + at) }

  List.filled_by(size, _ => start + rng.below(count))
}

// Guesses the worst shape in this tile if it takes one more guest, and adds to that for crowding.
// `growth` is the factor by which all the newcomers multiply the map's weight. Walls move least if
// each tile grows by about that much.
fn Host.cost(self, mass: F64, growth: F64) -> F64 {
  // The guests share a strip across one end of the tile.
  strip_mass = @guest_mass + mass
  total = @mass + strip_mass
  host_shape = thinness(@thinness * @mass / total)
  strip_shape = thinness(@thinness * strip_mass / total)
  guest_shape = max(strip_shape * mass / strip_mass, @lightest_guest / mass)
  crowding = 1.0 + strip_mass / (@mass * growth)
  max(host_shape, guest_shape) * crowding * @depth_cost
}
