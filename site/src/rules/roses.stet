// The roses that the audience throws at the end of an act.
import ./directions
import ./performance { Performance }

pub type RoseCount = Int where 0 <= it <= 3

pub data Rose { is_won: Bool, reason: Text }

pub fn verdict_on(done: Performance) -> List<Rose> {
  fewest = directions.fewest_turns(done.script)
  judge(done.script.errands.size, done.route.scene_changes(), fewest, done.bumps)
}

fn judge(props: Int, changes: Int, par: Int, bumps: Int) -> List<Rose> {
  claim result.map(rose => rose.is_won) == [true, changes <= par, bumps == 0]

  [
    Rose { is_won: true, reason: "All {props} props" },
    Rose { is_won: changes <= par, reason: "{changes} scene changes, par {par}" },
    Rose {
      is_won: bumps == 0,
      reason: if bumps == 0 { "No bumps" } else { bumps.with_noun("bump", "bumps") },
    },
  ]
}

expect judge(4, 6, 6, 0).map(rose => rose.is_won) == [true, true, true]
expect judge(4, 7, 6, 0).map(rose => rose.is_won) == [true, false, true]
expect judge(4, 6, 6, 1).map(rose => rose.is_won) == [true, true, false]
