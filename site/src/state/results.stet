// What follows from the open survey: the findings, the plan and the call for an engineer.
import ../model/catalogue
import ../model/pose
import ../rules/diagnosis
import ../rules/lettering { lettered }
import ../rules/plan
import ../rules/prediction { Prediction }
import ../rules/referral
import ../rules/trend
import ./notebook

pub live patterns = catalogue.build()

pub live found = diagnosis.diagnose(notebook.survey, @patterns.predictions)
pub live proposed: Prediction? = @found.proposal.map(best => @patterns.predictions[best.index])

pub live proposed_pose =
  @found.proposal.map(best => @patterns.poses[best.index]) else pose.at_rest()

// The readings may have put the proposal ahead of those that it ties with.
pub live standings =
  diagnosis.standings(notebook.survey, @patterns.predictions).sorted_by(it => it != @found.proposal)

pub live called_for = plan.gauges(notebook.survey, @found)
pub live gauges = lettered(@called_for, notebook.survey.logbook)
pub live fitted = @gauges.filter(row => notebook.survey.logbook.fitted.has(row.letter))
pub live call = referral.call_for(notebook.survey)
pub live confirmations = trend.confirmations(notebook.survey.logbook)
