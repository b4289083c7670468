// Jobs that run in turn arrive while all the others weigh 0, and are placed for the day that those
// come back.
import treemap { Item, Layout, Options, Rect }
import ./helpers { job, median_ratio, ratio, reweighed, run_in_turn }

const no_flips = Options { max_flips: 0 }

test "jobs that ran in turn have good shapes when they all come back" {
  set_time_limit(120s)
  (layout, jobs) = run_in_turn(365, each(false, true))
  expect median_ratio(layout.update(reweighed(jobs, 1000), no_flips).layout) <= 2.0
}

test "jobs that arrive together have good shapes straight away" {
  set_time_limit(120s)
  (layout, jobs) = run_in_turn(365, each(false, true))
  are_grouped = each(false, true)
  batch = List.filled_by(12, at => job(365 + at, are_grouped))
  arrivals = layout.update(reweighed(jobs, 0) + batch, no_flips).arrivals
  expect arrivals.count(tile => ratio(tile.rect) <= 3.0) == 12
}
