// These test the choice between fresh mixes and the earlier plan, on generated surveys.
import ./compiler
import ./testing/bench
import ./testing/blanks
import ./testing/busy_surveys
import ./testing/checker { check_survey, plan_to_keep }
import ./testing/examples { refusal }
import ./testing/surveys { Survey }

// Compares a survey's plan with the one that it had before its samples were withdrawn.
fn check_costs_nothing(survey: Survey) {
  earlier = compiler.compile(survey.without_withdraw_lines().source()) catch _ { return }
  (later, lab) = (compiler.compile(survey.source()), survey.lab())
  before = bench.drawn_by(earlier.report)
  for name, drawn in bench.drawn_by(later.report) { expect drawn <= before[name] }

  expect not blanks.has_more_tubes_without(later.warnings, earlier.warnings)

  just_enough = Map.of_pairs(before.map((name, drawn) => (name, drawn + lab.stocks[name].unusable)))
  expect refusal(survey.source(just_enough)) is none
}

// Few withdrawals lead to worse mixes, so each run tries several.
test "a withdrawal leaves a working survey no worse off" (seed: u64) {
  for next in 0..20 {
    check_costs_nothing(busy_surveys.swayed_by_one_sample(seed *% 20 +% u64(next)))
  }
}

test "a plan is kept just when fresh mixes would be worse, and still keeps every rule" (seed: u64) {
  _ = check_survey(busy_surveys.swayed_by_one_sample(seed))
}

test "some withdrawals do keep the earlier plan, unless a tube was too short for it" {
  swayed = List.filled_by(400, seed => busy_surveys.swayed_by_one_sample(u64(seed)))
  keepers = swayed.filter(survey => plan_to_keep(survey, Map()) is not none)
  expect keepers.size > 10
  for survey in keepers {
    for have in surveys.Have.all {
      stocking = surveys.Stocking { tube: :ingredient(:water), have, unusable: none }
      _ = check_survey(Survey { ..survey, stockings: [stocking] })
    }
  }
}
