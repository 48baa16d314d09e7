// Plays an entry by the rules, and says how it ended.
part proofs/referee

import ./coach { Coach, Loss, is_first_to_keep, is_on }
import ./entries { Entry }
import ./rink { Game, Puck, Rink, Slide, is_par, marked, played, scores }

// Slides are numbered from 1.
pub type Ruling =
  | on_par(slides: Size)
  | over_par(slides: Size, Loss)
  | still_on(next: Slide)  // It didn't score, but could yet make par.
  | lost(Loss)             // It didn't score, and can't make par.
  | unmoved(number: Int, Puck)
  | unreadable(number: Int)
  | nameless

// Returns how many slides it took to score.
pub fn Ruling.score(self) -> Size? {
  match self {
    :on_par(slides) | :over_par(slides, _) => slides
    :still_on(_) | :lost(_) | :unmoved(_, _) | :unreadable(_) | :nameless => none
  }
}

pub fn judge(edit coach: Coach, entry: Entry) -> Ruling {
  claim coach.rink == old coach.rink and coach.par == old coach.par
  claim if succeeds { result.is_true_of(entry, coach.rink, coach.par) }

  if entry.name is none { return :nameless }
  match play(coach.rink, entry.slides) {
    :scored(count) if count == coach.par => :on_par(count)
    :scored(count) => {
      loss = coach.find_loss(entry.slides[..count]) else panic("a longer game has lost par")
      :over_par(count, loss)
    }
    :unmoved(number) => :unmoved(number, entry.slides[number - 1].puck)
    :ran_out if entry.has_unreadable => :unreadable(entry.slides.size + 1)
    :ran_out => match coach.find_loss(entry.slides) {
      some(loss) => :lost(loss)
      none => :still_on(coach.suggest(entry.slides))
    }
  }
}

type Ending = scored(number: Int) | unmoved(number: Int) | ran_out

fn play(rink: Rink, slides: [Slide]) -> Ending {
  claim match result {
    :scored(number) => is_in_play(rink, slides, number - 1)
      and number <= slides.size
      and scores(rink, slides[..number])
    :unmoved(number) => is_in_play(rink, slides, number - 1)
      and number <= slides.size
      and not moves(rink, slides, number)
    :ran_out => is_in_play(rink, slides, slides.size)
  }

  var pucks = copy rink.pucks
  for done, slide in slides {
    invariant pucks == played(rink, slides[..done]) and is_in_play(rink, slides, done)

    to = rink.slide(pucks, pucks[slide.puck], slide.direction)
    if to == pucks[slide.puck] { return :unmoved(done + 1) }
    pucks[slide.puck] = to
    if pucks[marked] == rink.goal { return :scored(done + 1) }
  }

  :ran_out
}

// Whether this entry has a name, and @ first stops in the goal at this slide, with no bad one
// before.
pub spec fn scores_in(rink: Rink, entry: Entry, count: Int) -> Bool {
  entry.name is not none
    and is_in_play(rink, entry.slides, count - 1)
    and count <= entry.slides.size
    and scores(rink, entry.slides[..count])
}

// What each ruling says of its entry.
pub spec fn Ruling.is_true_of(self, entry: Entry, rink: Rink, par: Int) -> Bool {
  slides = entry.slides
  runs_out = is_in_play(rink, slides, slides.size)
  (self is :nameless) == (entry.name is none) and match self {
    :on_par(count) => scores_in(rink, entry, count) and count == par
    :over_par(count, loss) =>
      scores_in(rink, entry, count) and count > par and loss.is_true_of(rink, par, slides[..count])
    :still_on(next) => runs_out
      and not entry.has_unreadable
      and is_on(rink, par, slides)
      and is_first_to_keep(rink, par, slides, next)
    :lost(loss) => runs_out and not entry.has_unreadable and loss.is_true_of(rink, par, slides)
    :unmoved(number, puck) => is_in_play(rink, slides, number - 1)
      and number <= slides.size
      and not moves(rink, slides, number)
      and puck == slides[number - 1].puck
    :unreadable(number) => runs_out and entry.has_unreadable and number == slides.size + 1
    :nameless => true
  }
}

// Whether there are so many slides, and each of them moves a puck without scoring.
spec fn is_in_play(rink: Rink, slides: [Slide], count: Int) -> Bool {
  0 <= count <= slides.size and every number in 1..=count {
    moves(rink, slides, number) and not scores(rink, slides[..number])
  }
}

spec fn moves(rink: Rink, slides: [Slide], number: Int) -> Bool {
  1 <= number <= slides.size
    and played(rink, slides[..number]) != played(rink, slides[..number - 1])
}

// No entry that scores is passed over, and none is credited with a score that it didn't make.
pub proof fn scores_just_as_ruled(ruling: Ruling, entry: Entry, rink: Rink, par: Int, count: Int) {
  require ruling.is_true_of(entry, rink, par)
  claim (ruling.score() == count) == scores_in(rink, entry, count)

  prove not scores(rink, entry.slides[..0])

  if scores_in(rink, entry, count) {
    prove not scores(rink, entry.slides[..count - 1])
    prove moves(rink, entry.slides, count)
  }
}

// Advice is safe to follow: the referee never stops an answer that makes par before its end.
pub proof fn par_is_always_placed(rink: Rink, par: Int, entry: Entry) {
  require is_par(rink, par), entry.name is not none
  require entry.slides.size == par, scores(rink, entry.slides)
  claim scores_in(rink, entry, par)

  prove every number in 1..=par - 1 {
    moves(rink, entry.slides, number) and not scores(rink, entry.slides[..number])
  } by {
    wastes_no_slide(rink, par, entry.slides, number)
  }
}
