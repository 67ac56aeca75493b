import ./solver
import ./testing/digests { digest }
import ./testing/par_models { fewest_changes, fewest_changes_with_slips }
import ./testing/safe_checks { changes_to_open, expect_unjammable, expect_well_made }

const pars = [0, 1, 2, 2, 2, 3, 1, 2, 3, 3, 4, 5]

test "every showpiece is well made, and its par can be met but not beaten" {
  for index, showpiece in Showpiece.all {
    safe = showpiece.safe()
    expect_well_made(safe)
    expect solver.solve(safe.train)?.changes == pars[index]
    expect fewest_changes(safe.train, none) == pars[index]
    expect fewest_changes_with_slips(safe.train, []) == pars[index]
  }
}

test "every showpiece opens at par, and can't be jammed" {
  for index, showpiece in Showpiece.all {
    expect changes_to_open(showpiece.safe().train) == pars[index]
    expect_unjammable(showpiece.safe().train)
  }
}

test "no fumbling can jam a showpiece" (showpiece: Showpiece, turns: List<i8>) {
  var train = showpiece.safe().train
  for clicks in turns { train = train.turned(Int(clicks) % 25) }
  expect solver.solve(train) is not none
}

// A name is a safe's address, and the key of its saved best.
test "the showpieces and their names are the ones that were first published" {
  expect Showpiece.all.map(showpiece => Text(showpiece.name)).join(" ")
    == "music_box tea_caddy writing_case lantern looking_glass herbarium orrery sleeping_cat "
      + "sea_chest clock_tower dragons_purse queens_vault"
  expect digest(Showpiece.all.map(showpiece => showpiece.safe())) == "6b9f994bdd624172"
}
