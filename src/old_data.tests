// Data that an earlier release saved still opens.
import test_tabs
import server/scenarios
import ./helpers/accounts { signed_in }
import ./helpers/bench { Bench }
import ./helpers/old_releases { play_on_old_data }
import ./helpers/screens { cards, counts, open_pile }

test "old data opens with each family's cutoff, no tolerances and no lots" with scenarios {
  set_time_limit(2m)
  play_on_old_data(:mill, () => {
    north = Bench { caller: signed_in("admin"), customer_id: "north" }
    expect north.cutoffs() == [0.7, 0.6, 1.5, none]
    expect north.report().in_force is none
      and north.history().is_empty()
      and north.checks().is_empty()
    north.set_tolerance(north.caller, :red, 1.5)
    expect north.check_lot("L1", :red, 1.5) == "Ship at 1.50"
  })
}

test "old verdicts start under Judged, and a correction moves them" with scenarios, test_tabs {
  play_on_old_data(:panel, () => {
    north = Bench { caller: signed_in("admin"), customer_id: "north" }
    (pat, quin) = (signed_in("pat"), signed_in("quin"))
    expect counts(pat) == "1, 0, 3" and counts(quin) == "2, 0, 2"
    north.correct("s1", it => { it.shade = "Ink" })
    for inspector in [pat, quin] {
      expect cards(open_pile(inspector, "Look again (1)")) == "S1 | Shade: was Navy, now Ink | Pass"
    }
  })
}
