import random
import ./plain

fn small_order(seed: u64, rinks: Size, count: Size) -> Order {
  Order {
    layout: Layout { width: 5, height: 4, cones: 2, teammates: 2 },
    seed,
    rinks,
    count,
    min_par: 4,
    limits: Limits { max_par: 6, max_positions: 1_000_000 },
  }
}

fn plain_verdict(rink: Rink) -> Verdict {
  if plain.fewest_slides(rink, 1, Int.max_value()) is not none { return :solo }
  par = plain.fewest_slides(rink, rink.pucks.size, 6) else return :over_par
  if par < 4 { :under_par } else { :suitable }
}

test "set keeps just the rinks that the plain solver says need teammates and have par in range" {
  order = small_order(7, 150, 150)
  harvest = set(order)
  verdicts = List.filled_by(150, index => plain_verdict(deal(order.layout, 7, index + 1)))
  for verdict in Verdict.all {
    expect harvest.count(verdict) == verdicts.count(each => each == verdict)
    expect harvest.count(verdict) > 0 or verdict == :gave_up
  }

  expect harvest.finds.size == harvest.count(:suitable)
  for find in harvest.finds {
    expect verdicts[find.number - 1] == :suitable and find.puzzle.needs_teammates
    expect find.puzzle.rink == deal(order.layout, 7, find.number)
    expect find.puzzle.par() == plain.fewest_slides(find.puzzle.rink, 3, 6)
  }
}

test "asking for fewer puzzles gives the best of the same list" {
  all = set(small_order(1, 3000, 3000)).finds
  expect set(small_order(1, 3000, 1)).finds.map(find => find.number) == [all[0].number]
  expect all.map(find => (-find.teammates_banked, find.puzzle.par(), find.number)).is_sorted()
  expect all[0].teammates_banked == 2 and all[all.size - 1].teammates_banked < 2
}

test "the bar turns away no puzzle that's among the best, even where rinks are dealt twice" {
  layout = each(small_order(1, 1, 1).layout, Layout { width: 3, height: 3, cones: 0, teammates: 2 })
  order = Order { ..small_order(3, 1500, 1500), layout, min_par: 2 }
  all = set(order)
  for count in [2, 25] {
    best = set(Order { ..order, count })
    expect best.tally == all.tally
    expect best.finds.map(find => find.number) == all.finds[..count].map(find => find.number)
  }
}

type JobCount = Int where 1 <= it <= 40
type FewPuzzles = Int where 1 <= it <= 6

// In a test, `set` finishes each job before it takes the next, so this one overlaps them by hand.
test "the same puzzles are set whatever order the jobs finish in" (
  at_once: JobCount,
  count: FewPuzzles,
  is_tiny: Bool,
  seed: u32,
) {
  tiny = Layout { width: 3, height: 2, cones: 0, teammates: 1 }
  small = small_order(seed, 120, count)
  order = Order { ..small, layout: if is_tiny { tiny } else { small.layout }, min_par: 2 }
  var agenda = Agenda.new(), running = List<Job>(), rng = random.new(seed)
  loop {
    while running.size < at_once and agenda.next_job(order) is some(job) { running.push(job) }
    if running.is_empty() { break }
    agenda.finish(order, running.swap_remove(rng.below(running.size)).run(order))
  }

  harvest = agenda.into_harvest(order)
  all = set(Order { ..order, count: order.rinks })
  expect harvest.tally == all.tally
  expect harvest.finds.map(find => (find.number, find.puzzle.answer))
    == all.finds.first_items(count).map(find => (find.number, find.puzzle.answer))
}

test "a rink that's given up on is counted, and never printed" {
  harvest = set(Order { ..small_order(1, 50, 50), limits: Limits { max_par: 6, max_positions: 1 } })
  expect harvest.count(:gave_up) > 0 and harvest.finds.is_empty()
}

test "a rink that's dealt twice is kept once" {
  layout = Layout { width: 3, height: 2, cones: 1, teammates: 1 }
  harvest = set(Order { ..small_order(1, 2000, 2000), layout, min_par: 1 })
  expect 0 < harvest.finds.size < harvest.count(:suitable)
  expect Set.of(harvest.finds.map(find => find.puzzle.rink)).size == harvest.finds.size
}

test "a deal has the layout's pieces" (layout: Layout, seed: u64, number: u32) {
  rink = deal(layout, seed, number)
  expect (rink.width, rink.height) == (layout.width, layout.height)
  expect rink.cones.size == layout.cones and rink.pucks.size == layout.teammates + 1
}

test "a deal can fill every square" {
  expect deal(Layout { width: 16, height: 16, cones: 247, teammates: 7 }, 0, 1).cones.size == 247
}
