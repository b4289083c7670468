// Jobs that run in turn arrive while all the others weigh 0, and are placed for the day that those
// come back.
import random
import treemap { GroupPath, Item, Layout, Options, Rect }
import ./helpers {
  expect_sound, filed, in_random_groups, job, keep_sides, median_ratio, no_flips, placed,
  random_items, ratio, rect, rect_of, reweighed, run_in_turn, shaken, weighted_tiles,
}

test "newcomers among items that weigh 0 have the whole frame, and split one of them as a block" {
  before = Layout.adopt(
    Rect.sized(600, 400),
    placed([("a", rect(0, 0, 200, 400)), ("b", rect(200, 0, 600, 400))]),
  )
  items = filed([("a", 0), ("b", 0), ("x", 1), ("y", 1)])
  layout = before.update(items).layout
  expect rect_of(layout, "x") == rect(0, 0, 300, 400)
  expect rect_of(layout, "y") == rect(300, 0, 600, 400)

  back = layout.update(reweighed(items, 1), no_flips).layout
  expect rect_of(back, "a") == rect(0, 0, 450, 133)
  expect rect_of(back, "x") == rect(0, 133, 225, 400)
  expect rect_of(back, "y") == rect(225, 133, 450, 400)
  expect rect_of(back, "b") == rect(450, 0, 600, 400)
}

test "jobs that ran in turn have good shapes when they all come back" {
  set_time_limit(120s)
  (layout, jobs) = run_in_turn(365, each(false, true))
  expect median_ratio(layout.update(reweighed(jobs, 1000), no_flips).layout) <= 2.0
}

test "jobs that arrive together have good shapes straight away" {
  set_time_limit(120s)
  (layout, jobs) = run_in_turn(365, each(false, true))
  are_grouped = each(false, true)
  batch = List.filled_by(12, at => job(365 + at, are_grouped))
  arrivals = layout.update(reweighed(jobs, 0) + batch, no_flips).arrivals
  expect arrivals.count(tile => ratio(tile.rect) <= 3.0) == 12
}

type Filing = loose | by_job | by_turn | by_week | in_three_queues | in_a_corner

fn group_of(filing: Filing, turn: Int, number: Int) -> GroupPath {
  match filing {
    :loose => []
    :by_job => ["{number}"]
    :by_turn => ["{turn}"]
    :by_week => ["weeks", "{turn / 7}"]
    :in_three_queues => ["{turn % 3}"]
    :in_a_corner => ["jobs"]
  }
}

test "however jobs are filed, and however many run at once, they come back in fair shape" {
  set_time_limit(120s)
  (filing, at_once) = (each(Filing.all), each(1, 2, 5, 12))
  frame = each(Rect.sized(1600, 900), Rect.sized(800, 800), Rect.sized(600, 1000))

  // Beside this, the jobs' group is a sliver until they come back.
  others = if filing == :in_a_corner { filed([("large", 30_000)]) } else { [] }
  var layout = Layout.new(frame, []), jobs = List<Item>()
  for turn in 0..120 / at_once {
    jobs = reweighed(jobs, 0)
    for _ in 0..at_once {
      jobs.push(Item { ..job(jobs.size, false), group: group_of(filing, turn, jobs.size) })
    }

    update = layout.update(jobs + others)

    // One of three equal tiles in a square is 3 to 1 before rounding, in a first layout too.
    if others.is_empty() { expect update.arrivals.all(tile => ratio(tile.rect) < 3.05) }
    layout = update.layout
  }

  // Jobs that run at once split one member between them, which costs its neighbors some shape.
  back = layout.update(reweighed(jobs, 1000) + others, no_flips).layout
  expect median_ratio(back) <= if at_once == 1 { 2.0 } else { 3.5 }
}

test "a newcomer is placed for later even if the groups stay only for items that weigh 0" {
  jobs = List.filled_by(100, number => job(number, true))
  waiting = jobs.map(item => Item { ..item, id: "next {item.id}", weight: 0 })
  layout =
    Layout.new(Rect.sized(1600, 900), jobs).update(waiting + [job(100, each(false, true))]).layout
  back = layout.update(reweighed(layout.tiles().map(tile => tile.item), 1000), no_flips).layout
  expect ratio(rect_of(back, "job 100")) <= 3.0
}

test "items that weigh 0 keep their sides, and newcomers that weigh 0 have no say" (seed: u32) {
  var rng = random.new(seed)
  earlier = shaken(edit rng, [])
  before = Layout.new(Rect.sized(1_000_000, 700_000), earlier)
  stayers = reweighed(earlier.filter(_ => rng.below(3) > 0), 0)
  newcomers = in_random_groups(edit rng, random_items(edit rng, 20))
    .map(item => Item { ..item, id: "new {item.id}" })
  split = 1 + rng.below(12)
  items = stayers + newcomers[..split]
  weightless = reweighed(newcomers[split..], 0)
  for max_flips in [0, 50] {
    layout = before.update(items + weightless, Options { max_flips }).layout
    expect_sound(layout, items + weightless)
    expect weighted_tiles(layout)
      == weighted_tiles(before.update(items, Options { max_flips }).layout)
  }

  back = before.update(items, no_flips).layout.update(reweighed(items, 1000), no_flips).layout
  expect keep_sides(before.tiles(), back.tiles())
}
