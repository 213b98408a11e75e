// These tests compile whole generated surveys. testing/README.md says how they're judged.
import ./testing/busy_surveys
import ./testing/checker { Outcome, check_survey }
import ./testing/examples { printed_for }
import ./testing/surveys { Request, Survey }

test "following a printed plan keeps every rule, and gives each well its recipe" (survey: Survey) {
  _ = check_survey(survey)
}

test "a busy survey gets a sound plan or a true refusal" (seed: u64) {
  _ = check_survey(busy_surveys.from_seed(seed))
}

test "a survey whose mixes take many tubes gets a sound plan or a true refusal" (seed: u64) {
  _ = check_survey(busy_surveys.crowded(seed))
}

// Without this, the tests above could pass on nothing but refusals.
test "busy surveys meet each kind of refusal, but most get a plan" {
  outcomes = List.filled_by(100, seed => check_survey(busy_surveys.from_seed(u64(seed))))
  expect Outcome.all.all(outcome => outcomes.has(outcome))
  expect outcomes.count(outcome => outcome == :planned) > 50
}

test "a survey with controls, on small plates, gets a sound plan or a true refusal" (seed: u64) {
  _ = check_survey(busy_surveys.spread_out(seed))
}

test "many surveys on small plates get a plan of several plates" {
  spread = List.filled_by(100, seed => busy_surveys.spread_out(u64(seed)))
  expect spread.count(survey => printed_for(survey.source()).starts_with("ALL PLATES")) > 30
}

test "a survey with withdrawn samples gets a sound plan or a true refusal" (seed: u64) {
  _ = check_survey(busy_surveys.with_withdrawals(seed))
}

test "many surveys with withdrawn samples get a plan, and some are refused for a control" {
  printed =
    List.filled_by(100, seed => printed_for(busy_surveys.with_withdrawals(u64(seed)).source()))
  expect printed.count(text => text.starts_with("ALL PLATES")) > 30
  expect printed.count(text => text.contains("can't be withdrawn")) > 3
}

// Generated surveys are seldom this large or this alike, so they seldom nest mixes or fill tubes.
test "a full plate of nested mixes, with each kit, gets a sound plan or a true refusal" {
  requests: List<Request> = [
    Request { subjects: :all, repeats: 6 },
    Request { subjects: :blanks(:water, []), repeats: 6 },
  ]

  var variations = List<surveys.Variation>()
  for probe in [surveys.Measure.one, :usual, :large, each(surveys.Measure.odd, :tiny)] {
    for at, dye in [surveys.Measure.one, :usual, :large, :odd] {
      changes: surveys.Doses = [(:probe, probe), (:dye, dye)]
      variations.push(surveys.Variation { follows_last: at > 0, changes, sample: :usual, requests })
    }
  }

  enzyme = each(surveys.Measure.one, :tiny)
  base: surveys.Doses = [(:water, :large), (:buffer, :usual), (:enzyme, enzyme), (:primer, :one)]
  survey = Survey { kit: each(surveys.Kit.all), spare: each(0, 10), base, variations }
  _ = check_survey(survey)
  if survey.kit == :usual {
    expect compile(survey.source()).report.contains("of mix 2 in")
  }
}
