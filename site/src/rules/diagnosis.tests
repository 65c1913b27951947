import ./samples { gap, predictions, seen_in, step, sunk, survey_of }

fn cause_of(survey: Survey) -> Cause? { propose(survey, predictions)?.cause }

fn rival_causes(survey: Survey) -> List<Cause> {
  diagnose(survey, predictions).rivals.map(it => it.cause)
}

test "each single movement is recognised from its own cracks, with no rival" {
  for prediction in predictions.filter(it => not it.cause.is_pair()) {
    expect cause_of(seen_in(prediction)) == prediction.cause
    expect rival_causes(seen_in(prediction)).is_empty()
  }
}

test "every crack of every pair of movements is explained" {
  set_time_limit(120s)
  for prediction in predictions {
    expect diagnose(seen_in(prediction), predictions).unexplained.is_empty()
  }
}

test "a stray crack is listed as unexplained, and doesn't change the proposal" {
  var survey = sunk()
  survey.record(:left_upper_haunch, step(:left_lower))
  survey.other_cracks.push("Through the capital")
  found = diagnose(survey, predictions)
  expect found.proposal?.cause == Cause.single(:left_sank)
  expect found.explained.size == 5
  expect found.unexplained
    == [Place.joint(:left_upper_haunch), Place.elsewhere("Through the capital")]
}

test "closed joints rule out what hidden joints leave open" {
  stepped = [(Joint.left_floor, step(:left_lower))]
  expect cause_of(survey_of(stepped, :unseen)) == Cause.single(:left_sank)

  // A pier can't sink by itself and leave the arch and the wall whole.
  var survey = survey_of(stepped, :closed)
  survey.record(:right_floor, :unseen)
  expect cause_of(survey) == Cause.pair(:left_sank, :right_sank)
}

test "one crack that's been pointed up isn't enough to call for a second movement" {
  var survey = sunk()
  survey.record(:left_of_keystone, :closed)
  found = diagnose(survey, predictions)
  expect found.proposal?.cause == Cause.single(:left_sank)
  expect found.missing == [Joint.left_of_keystone]
}

test "with the floor hidden, either pier may have spread" {
  var survey = survey_of([(Joint.wall, gap(:even))], :unseen)
  expect cause_of(survey) == Cause.single(:left_spread)
  expect rival_causes(survey) == [Cause.single(:right_spread)]

  survey.record(:left_floor, :closed)
  expect cause_of(survey) == Cause.single(:right_spread) and rival_causes(survey).is_empty()
}

test "nothing is proposed for no cracks, or for one crack among closed joints" {
  expect cause_of(Survey {}) is none and cause_of(survey_of([], :closed)) is none
  found = diagnose(survey_of([(Joint.left_shoulder, gap(:wider_at_bottom))], :closed), predictions)
  expect found.proposal is none and found.unexplained == [Place.joint(:left_shoulder)]
}

test "cracks that a movement can't explain don't stop it from being proposed" {
  survey = survey_of([(Joint.left_floor, :closed), (Joint.right_floor, :closed)], gap(:even))
  best = propose(survey, predictions) else panic("the wall's gap is explained")
  expect best.cause == :single(:left_spread)
  expect (best.explained, best.unexplained, best.missing) == (1, 10, 1)
}

test "one explained crack outweighs one that's missing, but not two" {
  spreading = predictions.filter(it => it.cause == :single(:left_spread))[..1].list()
  var survey = survey_of([(Joint.wall, gap(:even)), (Joint.left_floor, :closed)], :unseen)
  expect propose(survey, spreading)?.missing == 1
  survey.record(:left_lower_haunch, :closed)
  expect propose(survey, spreading) is none
}

test "the proposal heads the standings, and each crack is listed once" (survey: Survey) {
  found = diagnose(survey, predictions)
  ranked = standings(survey, predictions)
  expect ranked.size == 21
  expect found.proposal == if ranked[0].is_credible() { some(ranked[0]) } else { none }
  expect found.explained.size + found.unexplained.size == survey.crack_count()
}
