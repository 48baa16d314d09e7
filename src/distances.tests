import ./drawing { parse }
import ./layered
import ./plain
import ./position { pack }
import ./samples { Recipe }

fn bound_of(rink: Rink) -> Int {
  Distances.new(rink, Rays.new(rink)).bound(pack(rink.pucks), rink.pucks.size)
}

test "the marked puck may turn anywhere, but needs a backstop to finish" {
  expect bound_of(parse("@..*")) == 1
  expect bound_of(parse("@...\n..*^\n....")) == 2
  expect bound_of(parse("@.*A.")) == 1
}

test "the slides that bring a teammate behind the goal are counted" {
  expect bound_of(parse("@.*..A")) == 2
  expect bound_of(parse(".....\n@.*..\n.....\nA....")) == 3
}

test "a goal that's walled off, or has no backstop, is hopeless" {
  expect bound_of(parse(each("@A^*", "@.*.", "@.*.^A"))) == hopeless
}

test "the bound is never above the true number of slides" (recipe: Recipe) {
  rink = recipe.rink()
  if plain.fewest_slides(rink, rink.pucks.size, 3) is some(par) { expect bound_of(rink) <= par }
}

test "the bound is the plain search's" (recipe: Recipe) {
  rink = recipe.rink()
  expect bound_of(rink) == layered.bound_of(rink, rink.pucks)
}

test "one slide changes the bound by at most one, and it's 1 before a slide that scores" (
  recipe: Recipe,
) {
  rink = recipe.rink()
  distances = Distances.new(rink, Rays.new(rink))
  before = Int(distances.bound(pack(rink.pucks), rink.pucks.size))
  expect before >= 1
  for puck, from in rink.pucks {
    for direction in Direction.all {
      var pucks = copy rink.pucks
      pucks[puck] = rink.slide(rink.pucks, from, direction)
      if pucks[marked] == rink.goal {
        expect before == 1
      } else {
        expect (Int(distances.bound(pack(pucks), pucks.size)) - before).abs() <= 1
      }
    }
  }
}

test "a very long way is counted short, and never taken for hopeless" {
  rink = parse("@.^^\n^..^\n^^.*")
  start = cells(row => if row == 0 { 1 } else { 0 })
  distances = relaxed_distances(ice_of(rink), start, farthest - 2)
  expect distances[0x01] == farthest - 1 and distances[cell_of(rink.goal)] == farthest
  expect 2 * Int(farthest) < hopeless
}
