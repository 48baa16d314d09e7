import random
import server/scenarios { CommandResult, run_command }
import ./main {
  corner_sheet, drawing_on, par_in, quoted_in_reply, run_check, week, with_tool, wrong_par,
}
import ./samples { Contest, corner, with_any_spaces }
import ./sheet { sheet }

test sentence {
  1    => "Par is 1 slide."
  2    => "Par is 2 slides."
  1000 => "Par is 1,000 slides."
}

test "a par that's printed reads back as itself, and as no other" (par: u32, other: u32) {
  expect confirm(sentence(par), par) succeeds
  if other != par { expect confirm(sentence(par), other) fails WrongPar {} }
}

test "a stated par may be of any size, and have commas as a sheet prints it" {
  par = each("0", "22", "1,002", "18446744073709551618", "9".repeat(100))
  expect confirm("{corner_sheet}Par is {par} slides", 2) fails WrongPar {}
}

test "other words about par don't state one" {
  words = each(
    "Par is nine slides",
    "Par is -9 slides",
    "Par is 9",
    "Par is 9 points",
    "Par is slides",
    "Par is 1,0 slides",
    "Par is\n9 slides",
  )
  expect confirm(corner_sheet.replace("Par is 2 slides", words), 2) succeeds
}

// The tests from here on go through the whole command.

type NearPar = Int where 1 <= it <= 3

test "every par that a sheet states has to be right, wherever and however it's written" (
  pars: List<NearPar>,
  seed: u32,
) with scenarios {
  with_tool(() => {
    var rng = random.new(seed), lines: List<Text> = ["1 |@.*.|", "2 |....|", "3 |...A|"]
    for par in pars {
      gap = [" ", "  ", "\t"][rng.below(3)]
      words = ["Par", "is", par.zero_pad(rng.below(4)), ["slide", "slides."][rng.below(2)]]
      said = ["", ">", "Par is fun. "][rng.below(3)] + words.map(word => "{word}").join(gap)
      at = rng.below(lines.size)
      if rng.below(2) == 0 { lines.insert(at, said) } else { lines[at].add(said) }
    }

    expect run_check(with_any_spaces(lines.join("\n"), edit rng), "")
      == if pars.all(par => par == 2) { run_check(corner, "") } else { wrong_par }
  })
}

test "check judges a sheet whose par is right, though it's written oddly" with scenarios {
  with_tool(() => {
    drawn = drawing_on(corner_sheet)
    expect run_check("{drawn.trim_end()}\nPar\tis  002 slides.\nPar is nine slides.\n", "")
      == CommandResult { stdout: "{drawn}Par is 2 slides.\n" }
  })
}

test "check refuses a sheet whose par has changed with the loss of its last row" with scenarios {
  with_tool(() => {
    short = week.replace(" 7 | . . . C . . . . . . |\n", "")
    expect run_check(short, "Di: b d, b l, @ d, @ l, @ u\n") == wrong_par
  })
}

test "check refuses a sheet that states another par, and solve ignores that line" with scenarios {
  with_tool(() => {
    expect run_check(week.replace("Par is 5", "Par is 9"), "") == wrong_par

    edited = corner_sheet.replace("Par is 2 slides", "Par is 1 slide")
    expect run_check(quoted_in_reply(edited), "Ann: A up, @ right\n") == wrong_par
    expect run_command("solve", input: edited) == CommandResult { stdout: corner_sheet }
  })
}

// Takes out a line, or changes what's on a square.
fn with_damage(whole: Str, edit rng: random.Rng) -> Text {
  var lines = whole.lines().map(line => "{line}")
  row = 4 + rng.below(lines.count(line => line.has('|')))
  if rng.below(2) == 0 {
    lines.remove(if rng.below(2) == 0 { row } else { rng.below(lines.size) })
  } else {
    at = 5 + 2 * rng.below((lines[row].size - 5) / 2)
    lines[row] =
      "{lines[row][..at]}{if lines[row][at] == '.' { "^" } else { "." }}{lines[row][at + 1..]}"
  }

  lines.join("\n")
}

test "however a sheet is damaged, it's judged just if it states its drawing's par or none" (
  contest: Contest,
) with scenarios {
  whole = sheet("Title", contest.puzzle() else return, :how_to_enter)
  with_tool(() => {
    var rng = random.new(contest.seed)
    for _ in 0..5 {
      text = with_damage(whole, edit rng)
      solved = run_command("solve", input: text)
      checked = run_check(with_any_spaces(text, edit rng), "")
      if solved.exit_code != 0 {
        expect checked == solved
      } else if par_in(text) is none or par_in(text) == par_in(solved.stdout) {
        expect checked.exit_code == 0 and par_in(checked.stdout) == par_in(solved.stdout)
      } else {
        expect checked == wrong_par
      }
    }
  })
}
