// These tests run the real main on a simulated machine.
import server/scenarios { CommandResult, run_command, write_file }
import ./testing/bench { Lab }
import ./testing/blanks
import ./testing/busy_surveys
import ./testing/examples
import ./testing/plating { Plate }
import ./testing/refusals
import ./testing/surveys { Request, Survey }
import ./testing/keeping

fn with_tool(scene: fn()) { scenarios.run(main, autostart: false, scene) }

const one_well: Str = "recipe trout\n  sample 2 uL\ntest weir with trout"

test "a file and standard input give the same plan" with scenarios {
  with_tool(() => {
    write_file("survey", examples.source(one_well))
    outcome = run_command("survey")
    expect outcome.exit_code == 0 and outcome.stdout.contains("A  weir")
    expect run_command("-", input: examples.source(one_well)).stdout == outcome.stdout
  })
}

test "standard input may have CR LF, other units and names in another case" with scenarios {
  source = """
    \u{feff}plate 1 x 4 wells of 0.2 mL
    pipette P10 from 0.5µL to 10µL
    tubes of 1.5mL unusable 10 uL  # the small ones
    ingredient Water, Buffer
    sample Weir, Ford have 0.05 mL
    recipe Trout
    \tbuffer 15uL
    \tsample 10.01 µL
    test WEIR with trout
    blank water with TROUT

    """
  stdout = """
    PLATE MAP
       1      2  3  4
    A  Weir   -  -  BLANK
       Trout        Trout

    SUPPLIES (µL)
    Tube    Drawn  Unusable  Needed  Have
    Water   10.01        10   20.01     -
    Buffer     30        10      40     -
    Weir    10.01        10   20.01    50

    TRANSFERS
    Step  From    To     µL  Pipette  Tip                        Strokes

    Put the reagents in the wells.
       1  Buffer  A1     15  P10      new                        2 x 7.5
       2  Buffer  A4     15  P10      same                       2 x 7.5
       3  Water   A4  10.01  P10      new, then new each stroke  1 x 5.01 + 1 x 5

    Cover any blanks and put the reagents away. Then add the samples.
       4  Weir    A1  10.01  P10      new, then new each stroke  1 x 5.01 + 1 x 5

    TIPS
    P10     5
    In all  5

    """
  with_tool(() => {
    expect run_command("-", input: source.replace("\n", "\r\n"))
      == CommandResult { exit_code: 0, stdout, stderr: "-: warning: sample 'Ford' isn't tested\n" }
  })
}

test "a mistake is reported with its line, and no plan is printed" with scenarios {
  with_tool(() => {
    write_file("survey", examples.source("test weir with pike"))
    expect run_command("survey") == CommandResult {
      exit_code: 1,
      stderr: "survey:7: 'pike' isn't a recipe that's declared above\n",
    }

    write_file("binary", [0xff])
    expect run_command("binary")
      == CommandResult { exit_code: 1, stderr: "binary: the file isn't UTF-8 text\n" }
  })
}

test "a wrong command line or a missing file exits with 2" with scenarios {
  with_tool(() => {
    expect run_command("").exit_code == 2
    expect run_command("x")
      == CommandResult { exit_code: 2, stderr: "aliquot: \"x\": no such file or folder\n" }
  })
}

test "warnings go to standard error, and don't stop the plan" with scenarios {
  with_tool(() => {
    write_file("survey", examples.source("{one_well}\nblank water with trout"))
    outcome = run_command("survey")
    expect outcome.exit_code == 0 and outcome.stdout.contains("TIPS")
    expect outcome.stderr == "survey: warning: sample 'ford' isn't tested\n"
  })
}

// These lines begin at line 13.
fn qpcr_survey(plate: Str, lines: Str) -> Text {
  """
    plate {plate} wells of 200 uL
    pipette P10 from 0.5 uL to 10 uL
    pipette P200 from 10 uL to 200 uL
    tubes of 1.5 mL unusable 10 uL
    ingredient water, master-mix, trout-assay, eel-assay
    sample trout-dna, weir
    recipe qpcr
      master-mix 10 uL
      sample 2 uL
      water to 20 uL
    recipe trout from qpcr
      trout-assay 1 uL
    {lines}
    control trout-dna with trout
    """
}

fn expect_refused(source: Str, message: Str) {
  write_file("survey", source)
  expect run_command("survey") == CommandResult { exit_code: 1, stderr: "{message}\n" }
}

test "a survey that can't be spread over its plates is refused" with scenarios {
  two_blanks = "blank water with trout repeats 2"
  with_tool(() => {
    expect_refused(
      qpcr_survey(
        "2 x 4",
        "plates up to 2\nsample ford, mill\ntest all with trout repeats 3\n{two_blanks}",
      ),
      "survey: 3 plates are needed, but the file allows 2",
    )
    expect_refused(
      qpcr_survey("2 x 4", "plates up to 50\ntest weir with trout repeats 6\n{two_blanks}"),
      "survey:14: recipe 'trout' needs 9 wells on one plate, but the plate has 8",
    )
    expect_refused(
      qpcr_survey(
        "2 x 4",
        "plates up to 2\ntest weir, trout-dna with trout\nblank water with trout",
      ),
      "survey:14: 'trout-dna' is a control, so it can't be on a 'test' line",
    )
  })
}

test "nothing is printed if a tube has enough for each plate, but not for all" with scenarios {
  lines = """
    plates up to 2
    sample eel-dna, ford
    sample mill have 16.99 uL unusable 5 uL
    recipe eel from qpcr
      eel-assay 1 uL
    test all with trout, eel repeats 3
    control eel-dna with eel
    blank water with trout, eel
    """
  with_tool(
    () => expect_refused(
      qpcr_survey("3 x 5", lines),
      "survey: there isn't enough in these tubes:\n"
        + "  mill has 16.99 µL, but needs 17 µL (12 µL drawn, 5 µL unusable)",
    )
  )
}

// The wells from A1 to G9 of a plate of 96.
fn first_81_wells() -> List<Text> {
  List.filled_by(81, at => "{Char('A' + u8(at / 12))}{at % 12 + 1}")
}

test "each tube of mix that fills a sample's well fills a blank too" {
  output = compile(examples.full_tube_with(blanks: 6))
  expect bench.filled_from(output.report, "mix 2") == ["G10", "H8", "H9", "H10", "H11", "H12"]
  expect bench.filled_from(output.report, "mix 1") == first_81_wells() + ["H7"]
  expect output.warnings == []
}

test "an only blank is filled from the mix, and the last sample's well from the stocks" {
  output = compile(examples.full_tube_with(blanks: 1))
  expect bench.filled_from(output.report, "assay") == ["mix 1", "G10"]
  expect bench.filled_from(output.report, "mix 1") == first_81_wells() + ["H12"]
  expect output.warnings == []
}

fn refusal(source: Str) -> Text? {
  _ = compile(source) catch mistake { return mistake.message }
  none
}

type Outcome = mistaken | unmeasurable | short | planned

// A survey has to get a plan that keeps every rule, or else a refusal that's true.
fn check_survey(survey: Survey) -> Outcome {
  wanted = survey.wanted_wells()
  if surveys.mistake_in(wanted) is some(expected) {
    expect refusal(survey.source()) == expected
    return :mistaken
  }

  filled = plating.plates_of(wanted, survey.plates()) catch expected {
    expect refusal(survey.source()) == expected.message
    return :mistaken
  }

  withdrawn = survey.withdrawn()
  plates = filled.map(plate => plating.without(plate, withdrawn))
  for at, plate in filled {
    expected = plating.lost_control(plate, withdrawn) else continue
    message = refusal(survey.source()) else panic("a plate was planned without its control")
    if message == expected { return :mistaken }

    // The plates are planned in order, so one before this has to be at fault.
    refusals.check(message, survey.lab(), plates[..at].flat_map(earlier => earlier.values()))
    return :unmeasurable
  }

  (outcome, drawn) = check_stocked(survey, Map(), plates)
  holdings = survey.holdings(drawn)
  if outcome != :planned or holdings.is_empty() { return outcome }
  check_stocked(survey, holdings, plates).0
}

// Checks a survey that fits its plates, when its tubes have these amounts. Returns what's drawn
// too.
fn check_stocked(
  survey: Survey,
  holdings: Map<Text, Int>,
  plates: [Plate],
) -> (Outcome, Map<Text, Int>) {
  (source, lab) = (survey.source(holdings), survey.lab(holdings))
  kept = plan_to_keep(survey, holdings)
  wanted_steps = if kept is some(earlier) {
    _ = check_plan(
      earlier,
      lab,
      plating.plates_of(survey.wanted_wells(), survey.plates()),
      is_kept: false,
    )
    keeping.steps_left(earlier.report, plates)
  } else {
    fresh = fresh_plan(survey) catch mistake {
      refusals.check(mistake.message, lab, plates.flat_map(plate => plate.values()))
      expect refusal(source) == mistake.message
      return (:unmeasurable, Map())
    }

    if surveys.shortage_in(lab, bench.drawn_by(fresh.report)) is some(expected) {
      expect refusal(source) == expected
      return (:short, Map())
    }

    bench.pages(fresh.report).map(page => bench.steps_on(page))
  }

  output = compile(source)
  expect bench.pages(output.report).map(page => bench.steps_on(page)) == wanted_steps
  for name in survey.withdrawn() { expect output.warnings.has("sample '{name}' isn't tested") }

  (:planned, check_plan(output, lab, plates, is_kept: kept is not none))
}

// With the withdrawn samples' tubes empty, there's no earlier plan to keep. No other tube is short.
fn fresh_plan(survey: Survey) -> Output {
  compile(survey.source(Map.of(survey.withdrawn(), name => (name, 0))))
}

// The plan that a survey has without its `withdraw` lines, if fresh mixes would be worse.
fn plan_to_keep(survey: Survey, holdings: Map<Text, Int>) -> Output? {
  if survey.withdrawn().is_empty() { return none }

  earlier = compile(survey.without_withdraw_lines().source(holdings)) catch _ { return none }
  fresh = fresh_plan(survey) catch _ { return earlier }
  before = bench.drawn_by(earlier.report)
  is_worse = bench.drawn_by(fresh.report).any((name, drawn) => drawn > before[name])
    or blanks.has_more_tubes_without(fresh.warnings, earlier.warnings)
  if is_worse { earlier } else { none }
}

// Follows a printed plan, compares each plate with the wanted one, and returns what was drawn.
fn check_plan(output: Output, lab: Lab, plates: [Plate], is_kept: Bool) -> Map<Text, Int> {
  (pages, benches) = (bench.pages(output.report), bench.follow(output.report, lab))
  expect pages.size == plates.size

  var warnings = Set<Text>()
  for at, plate in plates {
    finished = benches[at]
    expect bench.read_map(pages[at])
      == Map.of_pairs(plate.map((name, well) => (name, well.label())))
    for name, well in plate { expect finished.vessels[name].holds_exactly(well.contents()) }

    // No other well was touched.
    for name, _ in finished.vessels {
      expect plate.has(name) or finished.promised.has(name) or lab.stocks.has(name)
    }

    warnings.extend(blanks.check(finished, lab, plate, is_kept))
  }

  expect output.warnings.filter(warning => warning.contains("no blank")).sorted()
    == warnings.keys().sorted()
  benches[plates.size - 1].drawn
}

test "following a printed plan keeps every rule, and gives each well its recipe" (survey: Survey) {
  _ = check_survey(survey)
}

test "the same holds for a busy survey" (seed: u64) {
  _ = check_survey(busy_surveys.from_seed(seed))
}

test "the same holds for a survey whose mixes take many tubes" (seed: u64) {
  _ = check_survey(busy_surveys.crowded(seed))
}

// Without this, the tests above could pass on nothing but refusals.
test "busy surveys meet each kind of refusal, but most get a plan" {
  outcomes = List.filled_by(100, seed => check_survey(busy_surveys.from_seed(u64(seed))))
  expect Outcome.all.all(outcome => outcomes.has(outcome))
  expect outcomes.count(outcome => outcome == :planned) > 50
}

test "the same holds for a survey with controls, on small plates" (seed: u64) {
  _ = check_survey(busy_surveys.spread_out(seed))
}

test "many of those surveys get a plan of several plates" {
  spread = List.filled_by(100, seed => busy_surveys.spread_out(u64(seed)))
  expect spread.count(survey => printed_for(survey.source()).starts_with("ALL PLATES")) > 30
}

test "the same holds for a survey with withdrawn samples" (seed: u64) {
  _ = check_survey(busy_surveys.with_withdrawals(seed))
}

test "many of those surveys get a plan, and some are refused for a control" {
  printed =
    List.filled_by(100, seed => printed_for(busy_surveys.with_withdrawals(u64(seed)).source()))
  expect printed.count(text => text.starts_with("ALL PLATES")) > 30
  expect printed.count(text => text.contains("can't be withdrawn")) > 3
}

// Compares a survey's plan with the one that it had before its samples were withdrawn.
fn check_costs_nothing(survey: Survey) {
  earlier = compile(survey.without_withdraw_lines().source()) catch _ { return }
  (later, lab) = (compile(survey.source()), survey.lab())
  before = bench.drawn_by(earlier.report)
  for name, drawn in bench.drawn_by(later.report) { expect drawn <= before[name] }

  expect not blanks.has_more_tubes_without(later.warnings, earlier.warnings)

  just_enough = Map.of_pairs(before.map((name, drawn) => (name, drawn + lab.stocks[name].unusable)))
  expect refusal(survey.source(just_enough)) is none
}

// Few withdrawals lead to worse mixes, so each run tries several.
test "a withdrawal leaves a working survey no worse off" (seed: u64) {
  for next in 0..20 {
    check_costs_nothing(busy_surveys.swayed_by_one_sample(seed *% 20 +% u64(next)))
  }
}

test "a plan is kept just when fresh mixes would be worse, and still keeps every rule" (seed: u64) {
  _ = check_survey(busy_surveys.swayed_by_one_sample(seed))
}

test "some of those surveys do keep their plans, unless a tube was too short for them" {
  swayed = List.filled_by(400, seed => busy_surveys.swayed_by_one_sample(u64(seed)))
  keepers = swayed.filter(survey => plan_to_keep(survey, Map()) is not none)
  expect keepers.size > 10
  for survey in keepers {
    for have in surveys.Have.all {
      stocking = surveys.Stocking { tube: :ingredient(:water), have, unusable: none }
      _ = check_survey(Survey { ..survey, stockings: [stocking] })
    }
  }
}

// Generated surveys are seldom this large or this alike, so they seldom nest mixes or fill tubes.
test "the same holds for a full plate of nested mixes, with each kit" {
  requests: List<Request> = [
    Request { subjects: :all, repeats: 6 },
    Request { subjects: :blanks(:water, []), repeats: 6 },
  ]

  var variations = List<surveys.Variation>()
  for probe in [surveys.Measure.one, :usual, :large, each(surveys.Measure.odd, :tiny)] {
    for at, dye in [surveys.Measure.one, :usual, :large, :odd] {
      changes: surveys.Doses = [(:probe, probe), (:dye, dye)]
      variations.push(surveys.Variation { follows_last: at > 0, changes, sample: :usual, requests })
    }
  }

  enzyme = each(surveys.Measure.one, :tiny)
  base: surveys.Doses = [(:water, :large), (:buffer, :usual), (:enzyme, enzyme), (:primer, :one)]
  survey = Survey { kit: each(surveys.Kit.all), spare: each(0, 10), base, variations }
  _ = check_survey(survey)
  if survey.kit == :usual {
    expect compile(survey.source()).report.contains("of mix 2 in")
  }
}

fn printed_for(source: Str) -> Text {
  compile(source).report catch mistake { "{mistake.line else 0}: {mistake.message}" }
}

// These are all the line breaks that Unicode makes mandatory.
test "a survey means the same with comments, whatever ends its lines" (seed: u64) {
  source = busy_surveys.from_seed(seed).source()
  expected = printed_for(source)
  for ending in ["\n", "\r\n", "\r", "\u{b}", "\u{c}", "\u{85}", "\u{2028}", "\u{2029}"] {
    expect printed_for(source.replace("\n", " # note{ending}")) == expected
  }
}

test "a recipe's line that has lost its indent is refused at that line" (seed: u64) {
  source = busy_surveys.from_seed(seed).source().replace(" uL", each(" uL", "uL"))
  if refusal(source) is not none { return }

  lines = source.lines()
  for at, line in lines {
    if not line.starts_with(" ") { continue }
    var slipped = copy lines
    slipped[at] = line.trim()
    expect printed_for(slipped.join("\n")).starts_with("{at + 1}: ")
  }
}

test "no line finds another recipe when its own heading is commented out" (seed: u64) {
  lines = busy_surveys.from_seed(seed).source().lines().map(line => Text(line))
  for at, line in lines {
    if not (line.starts_with("recipe ") and lines[at + 1].starts_with(" ")) { continue }
    for signs in ["#", "# ", "## ", "# # ", "#\t", "#\u{a0}"] {
      var slipped = copy lines
      slipped[at] = "{signs}{line}"
      expect printed_for(slipped.join("\n")) == "{at + 2}: only a recipe's lines are indented"
    }
  }
}
