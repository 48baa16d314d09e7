// Plays an entry by the rules, and says how it ended.
import ./coach { Coach, Loss }
import ./entries { Entry }
import ./rink { Puck, Rink, Slide, marked }

// Slides are numbered from 1.
pub type Ruling =
  | on_par(slides: Int)
  | over_par(slides: Int, Loss)
  | still_on(next: Slide)  // It didn't score, but could yet make par.
  | lost(Loss)             // It didn't score, and can't make par.
  | unmoved(number: Int, Puck)
  | unreadable(number: Int)
  | nameless

// Returns how many slides it took to score.
pub fn Ruling.score(self) -> Int? {
  match self {
    :on_par(slides) | :over_par(slides, _) => slides
    :still_on(_) | :lost(_) | :unmoved(_, _) | :unreadable(_) | :nameless => none
  }
}

pub fn judge(edit coach: Coach, entry: Entry) -> Ruling {
  if entry.name is none { return :nameless }
  match play(coach.rink, entry.slides) {
    :scored(count) if count == coach.par => :on_par(count)
    :scored(count) => {
      loss = coach.find_loss(entry.slides[..count]) else panic("a longer game has lost par")
      :over_par(count, loss)
    }
    :unmoved(number) => :unmoved(number, entry.slides[number - 1].puck)
    :ran_out if entry.has_unreadable => :unreadable(entry.slides.size + 1)
    :ran_out => match coach.find_loss(entry.slides) {
      some(loss) => :lost(loss)
      none => :still_on(coach.suggest(entry.slides))
    }
  }
}

type Ending = scored(number: Int) | unmoved(number: Int) | ran_out

fn play(rink: Rink, slides: [Slide]) -> Ending {
  var pucks = copy rink.pucks
  for done, slide in slides {
    to = rink.slide(pucks, pucks[slide.puck], slide.direction)
    if to == pucks[slide.puck] { return :unmoved(done + 1) }
    pucks[slide.puck] = to
    if pucks[marked] == rink.goal { return :scored(done + 1) }
  }

  :ran_out
}
