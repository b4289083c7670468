// Wasm and JavaScript have far less stack than native code. test/browser_builds.sh runs these tests
// in both.
import treemap { GroupPath, Item, Layout, Options, Placement, Rect }
import ./helpers { numbered, reweighed, run_in_turn, staircase }
import ./save_text { horizontal_wall, part_for, row_parts, save_text, vertical_wall }

// README.md promises this.
const safe_depth = 1500

// A save lists each wall after its two sides.
fn depth_of(layout: Layout) -> Int {
  var depths = List<Int>()
  for part in layout.to_json().split_text(`{"`) {
    if part.starts_with("tile") { depths.push(0) }
    if part.starts_with("wall") {
      sides = depths.split_off(depths.size - 2)
      depths.push(1 + max(sides[0], sides[1]))
    }
  }

  depths[0]
}

test "thousands of jobs run in turn, each in its own group, and the map stays shallow" {
  set_time_limit(300s)
  expect depth_of(run_in_turn(2000, true).0) <= 200
}

type Filing = loose | each_alone | in_longest_path | in_longest_path_alone

fn spiral(count: Size, filing: Filing) -> Layout {
  rects = staircase(count, 4000)
  Layout.adopt(
    Rect.sized(4000, 4000),
    List.filled_by(count, at => {
      group: GroupPath = match filing {
        :loose => []
        :each_alone => ["g", "{at}"]
        :in_longest_path => List.filled(1 + at * 100 / count, "g")
        :in_longest_path_alone =>
          ["g", "{at}"] + List.filled(if at < count - 1 { 0 } else { 98 }, Text("x"))
      }

      Placement { id: "{at}", rect: rects[at], group }
    }),
  )
}

test "a spiral at the safe depth can be adopted, renamed in, saved and restored" {
  set_time_limit(120s)
  filing = each(Filing.all)
  layout = spiral(safe_depth + 1, filing)
  expect depth_of(layout) == safe_depth
  expect Layout.from_json(layout.to_json()) == layout
  expect layout.rename_item("{safe_depth}", "last").tiles()[safe_depth].item.id == "last"
  if filing != :loose {
    expect layout.rename_group(["g"], "h").groups()[0].path == ["h"]
  }
}

type Change =
  | nothing
  | even_out
  | resize
  | departure
  | newcomer
  | weightless_newcomer
  | newcomer_alone

test "a spiral at the safe depth can be updated in every way" {
  set_time_limit(120s)
  (filing, change) = (each(Filing.all), each(Change.all))
  layout = spiral(safe_depth + 1, filing)
  was = layout.tiles().map(tile => tile.item)
  deepest = Item { ..was[safe_depth], id: "new" }
  items = match change {
    :nothing | :resize => was
    :even_out => reweighed(was, 1)
    :departure => copy was[..safe_depth]
    :newcomer => was + [deepest]
    :weightless_newcomer => was + reweighed([deepest], 0)
    :newcomer_alone => reweighed(was, 0) + [deepest]
  }

  frame = if change == :resize { Rect.sized(1600, 90) } else { layout.frame }
  after = layout.update(items, Options { frame }).layout
  expect after.tiles().size == items.size and Layout.from_json(after.to_json()) == after
}

test "a flip can be found and made at the safe depth" {
  set_time_limit(120s)

  // The sliver lies along a stack of rows, and does best beside the last one, which is deepest.
  rows = numbered(List.filled(safe_depth - 1, 1000) + [10])
  items = [Item { id: "sliver", weight: 10 }] + rows
  parts = [part_for(items[0])] + row_parts(rows, horizontal_wall) + [vertical_wall]
  layout = Layout.from_json(save_text(Rect.sized(1000, 1_000_000), parts))
  expect depth_of(layout) == safe_depth
  flips = layout.update(items, Options { max_flips: 1 }).flips
  expect flips.size == 1 and flips[0].after[safe_depth - 1].item.id == "sliver"
}
