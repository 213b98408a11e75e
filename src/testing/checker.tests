// Compiles a generated survey, and judges what's printed by the models in this folder.
import ../compiler { Output, compile }
import ./bench { Lab }
import ./blanks
import ./examples { refusal }
import ./keeping
import ./plating { Plate }
import ./refusals
import ./surveys { Survey }

pub type Outcome = mistaken | unmeasurable | short | planned

// A survey has to get a plan that keeps every rule, or else a refusal that's true.
pub fn check_survey(survey: Survey) -> Outcome {
  wanted = survey.wanted_wells()
  if surveys.mistake_in(wanted) is some(expected) {
    expect refusal(survey.source()) == expected
    return :mistaken
  }

  filled = plating.plates_of(wanted, survey.plates()) catch expected {
    expect refusal(survey.source()) == expected.message
    return :mistaken
  }

  withdrawn = survey.withdrawn()
  plates = filled.map(plate => plating.without(plate, withdrawn))
  for at, plate in filled {
    expected = plating.lost_control(plate, withdrawn) else continue
    message = refusal(survey.source()) else panic("a plate was planned without its control")
    if message == expected { return :mistaken }

    // The plates are planned in order, so one before this has to be at fault.
    refusals.check(message, survey.lab(), plates[..at].flat_map(earlier => earlier.values()))
    return :unmeasurable
  }

  (outcome, drawn) = check_stocked(survey, Map(), plates)
  holdings = survey.holdings(drawn)
  if outcome != :planned or holdings.is_empty() { return outcome }
  check_stocked(survey, holdings, plates).0
}

// Checks a survey that fits its plates, when its tubes have these amounts. Returns what's drawn
// too.
fn check_stocked(
  survey: Survey,
  holdings: Map<Text, Int>,
  plates: [Plate],
) -> (Outcome, Map<Text, Int>) {
  (source, lab) = (survey.source(holdings), survey.lab(holdings))
  kept = plan_to_keep(survey, holdings)
  wanted_steps = if kept is some(earlier) {
    _ = check_plan(
      earlier,
      lab,
      plating.plates_of(survey.wanted_wells(), survey.plates()),
      is_kept: false,
    )
    keeping.steps_left(earlier.report, plates)
  } else {
    fresh = fresh_plan(survey) catch mistake {
      refusals.check(mistake.message, lab, plates.flat_map(plate => plate.values()))
      expect refusal(source) == mistake.message
      return (:unmeasurable, Map())
    }

    if surveys.shortage_in(lab, bench.drawn_by(fresh.report)) is some(expected) {
      expect refusal(source) == expected
      return (:short, Map())
    }

    bench.pages(fresh.report).map(page => bench.steps_on(page))
  }

  output = compile(source)
  expect bench.pages(output.report).map(page => bench.steps_on(page)) == wanted_steps
  for name in survey.withdrawn() { expect output.warnings.has("sample '{name}' isn't tested") }

  (:planned, check_plan(output, lab, plates, is_kept: kept is not none))
}

// With the withdrawn samples' tubes empty, there's no earlier plan to keep. No other tube is short.
fn fresh_plan(survey: Survey) -> Output {
  compile(survey.source(Map.of(survey.withdrawn(), name => (name, 0))))
}

// The plan that a survey has without its `withdraw` lines, if fresh mixes would be worse.
pub fn plan_to_keep(survey: Survey, holdings: Map<Text, Int>) -> Output? {
  if survey.withdrawn().is_empty() { return none }

  earlier = compile(survey.without_withdraw_lines().source(holdings)) catch _ { return none }
  fresh = fresh_plan(survey) catch _ { return earlier }
  before = bench.drawn_by(earlier.report)
  is_worse = bench.drawn_by(fresh.report).any((name, drawn) => drawn > before[name])
    or blanks.has_more_tubes_without(fresh.warnings, earlier.warnings)
  if is_worse { earlier } else { none }
}

// Follows a printed plan, compares each plate with the wanted one, and returns what was drawn.
fn check_plan(output: Output, lab: Lab, plates: [Plate], is_kept: Bool) -> Map<Text, Int> {
  (pages, benches) = (bench.pages(output.report), bench.follow(output.report, lab))
  expect pages.size == plates.size

  var warnings = Set<Text>()
  for at, plate in plates {
    finished = benches[at]
    expect bench.read_map(pages[at])
      == Map.of_pairs(plate.map((name, well) => (name, well.label())))
    for name, well in plate { expect finished.vessels[name].holds_exactly(well.contents()) }

    // No other well was touched.
    for name, _ in finished.vessels {
      expect plate.has(name) or finished.promised.has(name) or lab.stocks.has(name)
    }

    warnings.extend(blanks.check(finished, lab, plate, is_kept))
  }

  expect output.warnings.filter(warning => warning.contains("no blank")).sorted()
    == warnings.keys().sorted()
  benches[plates.size - 1].drawn
}
