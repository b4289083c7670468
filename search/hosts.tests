import ../core/arrange { arrange }
import ../core/geometry { Rect, Room }
import ./estimate { aspect_of }
import ../tests/helpers { numbered, ratio }

type Count = Int where 0 <= it <= 3

test "a host's shape is guessed rightly, whatever its neighbors weigh" (counts: [Count; 12]) {
  frame = Rect.sized(1_000_000, 700_000)
  root = arrange(numbered([1] + counts.map(count => Int(count))), Room.of(frame))
  var hosts = List<Host>()
  add_hosts(root, aspect_of(frame), 1.0, edit hosts)
  for at, tile in root.tiles(Room.of(frame)) {
    if tile.item.weight > 0 {
      expect (hosts[at].thinness / ratio(tile.rect) - 1.0).abs() < 0.001
    }
  }
}
