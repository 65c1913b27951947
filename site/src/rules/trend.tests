import ./diagnosis { diagnose }
import ./joints { Joint }
import ./movement { Cause }
import ./samples { fortnightly, gap, growing, predictions, step, survey_of, tied_bay, visited }
import ./survey { Survey }

fn proposal(survey: Survey) -> Cause? { diagnose(survey, predictions).proposal?.cause }

test "a pier's gauge confirms only while its latest figure is 2 mm above its first" {
  confirmed = fortnightly(tied_bay(), "G", growing)
  expect confirmations(confirmed.logbook) == [Confirmation { letter: 6, movement: :right_spread }]
  expect confirmations(visited(confirmed, ["11-26 A=0"]).logbook).size == 1
  expect confirmations(visited(confirmed, ["11-26 G=2402.29"]).logbook) == []
  expect confirmations(fortnightly(tied_bay(), "A H", growing).logbook) == []
}

test "the usual order decides between movements that are both confirmed" {
  expect proposal(fortnightly(tied_bay(), "E G", growing)) == Cause.single(:left_spread)
}

test "of the pairs that tie, the one with most confirmed movements is proposed" {
  // C is the left pin, and D and E are the left and right plumb lines.
  survey =
    survey_of([(Joint.left_floor, step(:left_lower)), (Joint.wall, gap(:wider_at_top))], :unseen)
  expect proposal(fortnightly(survey, "C", growing)) == Cause.pair(:left_sank, :left_leaned)
  expect proposal(fortnightly(survey, "C E", growing)) == Cause.pair(:left_sank, :right_leaned)
}
