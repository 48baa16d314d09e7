import server/scenarios { CommandResult, run_command }
import ./main { with_tool }
import ./samples { FewPositions }

test "set says when it found nothing" with scenarios {
  with_tool(() => {
    expect run_command("set --width 3 --height 1 --cones 0 --teammates 1 --rinks 1 --seed 1")
      == CommandResult {
        exit_code: 1,
        stderr: """
          Seed 1, 1 rink:
            1 too hard, or unsolvable
          bank: no rink was suitable; try more rinks, or a wider range of par

          """,
      }
  })
}

const higher_limit_advice =
  "bank: no rink was suitable; try a higher --max-positions, more rinks, or a wider range of par\n"

test "set advises a higher limit when it found nothing and gave up on rinks" with scenarios {
  with_tool(() => {
    result = run_command("set --seed 1 --max-positions 1")
    expect result.exit_code == 1 and result.stdout == ""
    expect result.stderr.ends_with(" 3,397 given up at --max-positions\n{higher_limit_advice}")
  })
}

type FewRinks = Int where 1 <= it <= 6
type LowPar = Int where 1 <= it <= 8

test "set's advice names --max-positions just when its tally does, and whenever raising it helps" (
  seed: u32,
  rinks: FewRinks,
  limit: FewPositions,
  par: LowPar,
) with scenarios {
  with_tool(() => {
    command = "set --width 6 --height 5 --cones 3 --teammates 2 --seed {seed} --rinks {rinks}"
      + " --min-par {par} --max-par {par + 1}"
    result = run_command("{command} --max-positions {limit}")
    (tally, advice) = result.stderr.cut_text("bank: no rink was suitable; ")
    if tally.contains(" suitable: ") {
      expect result.exit_code == 0 and advice is none
      return
    }

    expect result.exit_code == 1 and result.stdout == ""
    if tally.contains(" given up ") {
      expect advice == "try a higher --max-positions, more rinks, or a wider range of par\n"
    } else {
      expect advice == "try more rinks, or a wider range of par\n"
      expect run_command("{command} --max-positions 4000000") == result
    }
  })
}
