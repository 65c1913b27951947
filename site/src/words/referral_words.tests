import ../rules/samples { step, three_hinges }
import ../sentences

test "a stone that has slid is given as the reason, even where a fourth crack could be hidden" {
  var survey = three_hinges(:unseen)
  survey.record(:left_of_keystone, step(:unclear))
  expect sentence(referral.call_for(survey).reason) == sentences.stone_has_slid
}
