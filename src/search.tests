import sim
import tasks
import ./drawing { parse }
import ./layered
import ./plain
import ./samples { FewPucks, Recipe, a_up, corner, slide, solve }

const no_limits = Limits { max_par: Int.max_value(), max_positions: 4_000_000_000 }

fn par_of(rink: Rink, limits: Limits) -> Int? {
  (:par(par), slides) = solve(rink, limits) else return none
  expect rink.is_solved_by(slides) and slides.size == par
  par
}

fn expect_plain_par(rink: Rink, max_par: Int) {
  expect par_of(rink, Limits { ..no_limits, max_par })
    == plain.fewest_slides(rink, rink.pucks.size, max_par)
}

test "a teammate is parked as a backstop" {
  expect solve(parse(corner), no_limits) == (:par(2), [a_up, slide(marked, :right)])
}

test "teammates keep their letters, though the search sorts them" {
  expect solve(parse("@.*.\nB^^.\n^^^A"), no_limits) == (:par(2), [a_up, slide(marked, :right)])
}

test "a lone puck in the first cell is a position like any other" {
  expect par_of(parse("@..\n..*"), no_limits) == 2
}

test "a goal that can only be passed over is unsolvable" {
  expect solve(parse(each("@.*.", "@.*..A", "@A*")), no_limits).0 == :unsolvable
}

test "a search says which limit stopped it" {
  rink = parse("@....\n.....\n..*..\n.....\nA.B.C")
  par = plain.fewest_slides(rink, 4, 20) else panic("it can be solved")
  expect par_of(rink, Limits { ..no_limits, max_par: par }) == par
  expect solve(rink, Limits { ..no_limits, max_par: par - 1 }).0 == :over_par
  expect solve(rink, Limits { ..no_limits, max_positions: 5 }).0 is :gave_up(at_least)
    and 1 <= at_least <= par
}

test "short solutions match the plain solver's, on any rink" (recipe: Recipe) {
  expect_plain_par(recipe.rink(), 3)
}

type SmallSide = Int where 2 <= it <= 5

test "on a small rink, a search finds par or that there's none, with no limit" (
  width: SmallSide,
  height: SmallSide,
  pucks: FewPucks,
  seed: u32,
) {
  rink = Recipe { width, height, pucks, cone_percent: 20, seed }.rink()
  expect_plain_par(rink, Int.max_value())
  expect solve(rink, no_limits).0 is :par(_) | :unsolvable
}

test "a search finds par from the middle of a game, with a teammate in the goal" (recipe: Recipe) {
  rink = recipe.rink()
  if rink.pucks.size > 1 { expect_plain_par(Rink { ..rink, goal: rink.pucks[1] }, 3) }
}

test "on a small rink with a teammate in the goal, a search finds par or that there's none" {
  rink = Recipe { width: 4, height: 4, pucks: 3, cone_percent: 20, seed: u32(each(0..20)) }.rink()
  expect_plain_par(Rink { ..rink, goal: rink.pucks[each(1, 2)] }, Int.max_value())
}

test "long solutions match the plain solver's, with each number of pucks" {
  (width, height, pucks) =
    each((16, 16, 2), (8, 6, 3), (5, 4, 4), (4, 4, 5), (4, 3, 6), (3, 4, 7), (5, 2, 8))
  expect_plain_par(
    Recipe { width, height, pucks, cone_percent: 12, seed: u32(each(0..6)) }.rink(),
    12,
  )
}

fn expect_same_as_layered(rink: Rink, limits: Limits) {
  expect solve(rink, limits) == layered.solve(rink, limits)
}

test "a search gives the plain one's answer, and gives up just when that does, on any rink" (
  recipe: Recipe,
  positions: u8,
  max_par: u8,
) {
  expect_same_as_layered(recipe.rink(), Limits { max_par, max_positions: Int(positions) + 1 })
}

test "a search of many batches matches the plain one, with each number of pucks" {
  (width, height, pucks) =
    each((16, 16, 2), (16, 16, 3), (10, 7, 4), (7, 12, 5), (12, 9, 6), (5, 16, 7), (6, 5, 8))
  rink = Recipe { width, height, pucks, cone_percent: 11, seed: u32(each(0..6)) }.rink()
  expect_same_as_layered(rink, Limits { max_par: 14, max_positions: 1500 })
}

test "a searcher that's used again remembers nothing of the last rink" {
  limits = Limits { max_par: 9, max_positions: 3000 }
  var searcher = Searcher.new(), solved = 0
  for seed in 0..40 {
    rink =
      Recipe { width: 6, height: 6, pucks: 3 + seed % 3, cone_percent: 10, seed: u32(seed) }.rink()
    finding = searcher.find_par(rink, limits)
    var fresh = Searcher.new()
    expect finding == fresh.find_par(rink, limits)
    if finding is :par(par) {
      answer = searcher.answer(rink, par)
      expect answer.size == par and answer == fresh.answer(rink, par)
      solved += 1
    }
  }

  expect solved > 20
}

test "an answer of another length than par, or to another rink, is never given out" {
  (picture, par) = each((corner, 1), (corner, 3), ("@.*.\n...^\n...A", 2))
  sim.allow_panics(1)
  expect tasks.isolated(() => {
    var searcher = Searcher.new()
    _ = searcher.find_par(parse(corner), no_limits)
    searcher.answer(parse(picture), par).size
  }) fails _
}

// Returns what it finds, its answer, and how many positions it holds at the end.
fn wide_search(rink: Rink, limits: Limits, large_search: Size) -> (Finding, List<Position>, Size) {
  var search = Search<u64, 8> { ..Search<u64, 8>.new(), large_search }
  finding = search.find_par(rink, limits)
  (finding, if finding is :par(_) { search.path(rink) } else { [] }, search.visited.size)
}

test "forgetting the last layer changes neither the answer nor when the search gives up" {
  var findings = Set<Finding>()
  for seed in 0..24 {
    rink = Recipe { width: 14, height: 12, pucks: 6, cone_percent: 8, seed: u32(seed) }.rink()
    limits = Limits { ..no_limits, max_par: 8 }
    (finding, path, size) = wide_search(rink, limits, 1_000_000)
    (quick_finding, quick_path, held) = wide_search(rink, limits, 0)
    expect (quick_finding, quick_path) == (finding, path)
    if held == size { continue }

    findings.add(finding)
    expect wide_search(rink, Limits { ..limits, max_positions: size }, 0).0 == finding
    expect wide_search(rink, Limits { ..limits, max_positions: size - 1 }, 0).0 == :gave_up(8)
  }

  expect findings == Set.of([Finding.par(8), :over_par])
}
