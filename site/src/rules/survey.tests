import json

test "a hidden joint has been answered, but is still unchecked" {
  var survey = Survey {}
  survey.record(:wall, :unseen)
  survey.record(:left_floor, :closed)
  survey.record(:right_floor, :cracked(Crack { gap: :even }))

  expect survey.answered_count() == 3
  expect survey.unchecked().size == 11 and survey.unchecked().has(:wall)
}

test "cracks away from the joints are counted too" {
  var survey = Survey { other_cracks: ["Through the left capital"] }
  expect not survey.is_blank()
  survey.record(:wall, :cracked(Crack { step: :unclear }))
  expect survey.crack_count() == 2
}

test "a survey reads back as it was saved" (survey: Survey) {
  expect json.try_decode<Survey>(json.encode(survey)) == survey
}

test "a saved crack has to have a gap or a step" {
  expect json.try_decode<Survey>(`{"answers":[["wall",{"cracked":{"gap":"even"}}]]}`) is not none
  expect json.try_decode<Survey>(`{"answers":[["wall",{"cracked":{"gap":"shut"}}]]}`) is none
}
