// A pretend technician, who follows a printed plan one stroke at a time and checks the rules at
// each one. This knows only the printed text, and calls none of the program's code.

// Volumes here are in hundredths of a microliter.
pub data Lab {
  // The least and the most that each pipette can move.
  pipettes: Map<Text, (Int, Int)>,
  tube_capacity: Int,
  // This is for the tubes of mix. Each stock has its own.
  unusable: Int,
  spare_percent: Int,
  stocks: Map<Text, Stock>,
  // In the order that they have to go in.
  samples: List<Text>,
}

pub data Stock { has: Int?, unusable: Int }

// A single stroke of a mix needn't hold a whole number of hundredths of each liquid.
pub data Vessel {
  level: Int = 0,
  liquids: Map<Text, F64> = Map(),
  given_to_wells: Int = 0,
  // The tubes of mix that were pipetted into it.
  mixes: Set<Text> = Set(),
}

pub data Bench {
  vessels: Map<Text, Vessel> = Map(),
  // The liquids that the tip has touched, and the pipette that it's on.
  tip: Set<Text> = Set(),
  tip_pipette: Text = "",
  tips_taken: Map<Text, Int> = Map(),
  // The mixes that have been started, with the volumes that their instructions promised.
  promised: Map<Text, Int> = Map(),
  // Whether this plate's blanks have been covered, and the reagents put away.
  is_cleared: Bool = false,
  // The position of the last sample that went in.
  last_sample: Int = 0,
  // How much has been taken from each ingredient and sample, on this plate and those before it.
  drawn: Map<Text, Int> = Map(),
}

pub fn hundredths(number: Str) -> Int {
  ((number.to_float() else panic("not a number: {number}")) * 100.0).round().to_int() else never
}

// Columns are at least two spaces apart.
fn cells(line: Str) -> List<Str> {
  line.split_text("  ").map(cell => cell.trim()).filter(cell => not cell.is_empty())
}

// The lines between two headings.
fn section(report: Str, heading: Str, next: Str) -> List<Str> {
  rest = report.cut_text(heading).1 else panic("no section {heading}")
  rest.cut_text(next).0.lines().filter(line => not line.is_empty())
}

// The text for each plate. A plan of one is all about that one.
pub fn pages(report: Str) -> List<Str> {
  if not report.starts_with("ALL PLATES\n\n") { return [report] }

  count = report.count("PLATE MAP\n")
  expect count > 1
  var found = List<Str>()
  for number in 1..=count {
    rest = report.cut_text("\n\nPLATE {number} OF {count}\n\n").1 else panic("no plate {number}")
    found.push(rest.cut_text("\nPLATE {number + 1} OF").0)
  }

  found
}

// Returns the subject and the recipe that the map shows in each well that isn't empty.
pub fn read_map(page: Str) -> Map<Text, (Text, Text)> {
  var wells = Map<Text, (Text, Text)>()
  lines = section(page.cut_text("TRANSFERS").0, "PLATE MAP\n", "SUPPLIES")
  var columns = cells(lines[0])
  for at, line in lines {
    row = cells(line)
    if line.starts_with(" ") {
      if row[0].to_int() is not none { columns = row }
      continue
    }

    var used = 0
    for column, subject in row[1..] {
      if subject == "-" { continue }
      wells["{row[0]}{columns[column]}"] = (subject, cells(lines[at + 1])[used])
      used += 1
    }
  }

  wells
}

pub data Step { from: Text, to: Text, volume: Text }

pub fn steps_on(page: Str) -> List<Step> {
  section(page, "TRANSFERS\n", "TIPS")[1..].filter_map(line => {
    [_, from, to, volume, ..] = cells(line) else return none
    Step { from, to, volume }
  })
}

// The wells and tubes that a tube is pipetted into, in the order of the steps.
pub fn filled_from(report: Str, tube: Str) -> List<Text> {
  steps_on(report).filter(step => step.from == tube).map(step => copy step.to)
}

fn supply_lines(report: Str) -> List<List<Str>> {
  section(report, "SUPPLIES (µL)\n", "\n\n")[1..].map(line => cells(line))
}

// What a plan says that it draws from each ingredient and sample.
pub fn drawn_by(report: Str) -> Map<Text, Int> {
  Map.of(supply_lines(report), supply => (Text(supply[0]), hundredths(supply[1])))
}

// Starts each tube with what it has, or else with no more than the plan says that it needs, and
// follows the steps. Returns the bench as each plate leaves it.
pub fn follow(report: Str, lab: Lab) -> List<Bench> {
  var bench = Bench {}
  supplies = supply_lines(report)
  for supply in supplies {
    [name, _, _, needed, _] = supply else panic("not a supply")
    level = lab.stocks[name].has else hundredths(needed)
    bench.vessels[name] = Vessel { level, liquids: Map.of_pairs([(Text(name), F64(level))]) }
  }

  var finished = List<Bench>()
  for page in pages(report) {
    bench.fill_plate(page, lab)
    finished.push(bench)

    // Only the ingredients and samples are kept for the next plate.
    bench.vessels.retain((name, _) => lab.stocks.has(name))
    bench = Bench { vessels: bench.vessels, drawn: bench.drawn }
  }

  // Each tube that was used is listed once, and what it needs is only just enough.
  expect supplies.map(supply => Text(supply[0])).sorted() == bench.drawn.keys().sorted()
  for supply in supplies {
    (stock, drawn) = (lab.stocks[supply[0]], bench.drawn[supply[0]])
    expect supply[1..4].map(cell => hundredths(cell))
      == [drawn, stock.unusable, drawn + stock.unusable]
    expect if stock.has is some(has) { hundredths(supply[4]) == has } else { supply[4] == "-" }
  }

  labels = finished.flat_map(plate => plate.promised.keys())
  expect labels == List.filled_by(labels.size, at => "mix {at + 1}")
  check_tips(report, finished.map(plate => plate.tips_taken))
  finished
}

// The first tip count in the text has to be the total for these plates.
fn check_tips(text: Str, taken: [Map<Text, Int>]) {
  for line in section(text, "TIPS\n", "In all") {
    expect cells(line)[1].to_int() == taken.sum(plate => plate.get(cells(line)[0]) else 0)
  }

  expect section(text, "In all", "\n")[0].trim().to_int()
    == taken.sum(plate => plate.values().sum())
}

fn Bench.fill_plate(edit self, page: Str, lab: Lab) {
  var being_made = "", steps_done = 0
  for line in section(page, "TRANSFERS\n", "TIPS")[1..] {
    if cells(line)[0].to_int() is some(number) {
      @do_step(cells(line), being_made, lab)
      steps_done += 1
      expect number == steps_done
      continue
    }

    if @promised.get(being_made) is some(level) { expect @vessels[being_made].level == level }

    if line.starts_with("Cover any blanks and put the reagents away.") { @is_cleared = true }

    being_made = ""
    if line.words().list() is ["Make", amount, "µL", "of", "mix", number, ..] {
      being_made = "mix {number}"
      expect @promised.put(being_made, hundredths(amount)) is none
    }
  }

  check_tips(page, [@tips_taken])
  for mix, _ in @promised {
    left = @vessels[mix]
    expect (left.level - lab.unusable) * 100 >= left.given_to_wells * lab.spare_percent
  }
}

fn Bench.do_step(edit self, step: [Str], being_made: Str, lab: Lab) {
  [_, from, to, volume, pipette, tip, ..] = step else panic("not a step")
  expect from != being_made
    and (to == being_made or (being_made == "" and not to.starts_with("mix")))

  // No sample or control is drawn until the bench is cleared, and no reagent afterward.
  expect lab.samples.has(from) == @is_cleared
  if lab.samples.find(from) is some(sample) { expect replace(edit @last_sample, sample) <= sample }

  var strokes = List<Int>()
  for run in (step.get(6) else "1 x {volume}").split_text(" + ") {
    [count, "x", each] = run.words().list() else panic("not strokes: {run}")
    strokes.grow_by(count.to_int() else never, hundredths(each))
  }

  expect strokes.sum() == hundredths(volume)

  // No pipette could do it in fewer strokes, and no smaller one in as many.
  for _, (least, most) in lab.pipettes {
    for count in 1..=strokes.size {
      if least * count <= hundredths(volume) <= most * count {
        expect count == strokes.size and lab.pipettes[pipette].1 <= most
      }
    }
  }

  for at, stroke in strokes {
    is_new = if at == 0 { tip.starts_with("new") } else { tip.ends_with("new each stroke") }
    if is_new {
      (@tip, @tip_pipette) = (Set(), pipette)
      @tips_taken.increment(pipette)
    }

    expect @tip_pipette == pipette and lab.pipettes[pipette].0 <= stroke <= lab.pipettes[pipette].1
    @do_stroke(from, to, stroke, lab)
  }
}

fn Bench.do_stroke(edit self, from: Str, to: Str, volume: Int, lab: Lab) {
  edit source = @vessels[from]
  expect not lab.samples.any(sample => @tip.has(sample))
  expect @tip.all(liquid => source.liquids.has(liquid))

  var moved = Map<Text, F64>()
  for liquid, edit amount in source.liquids {
    moved[liquid] = amount * F64(volume) / F64(source.level)
    amount -= moved[liquid]
  }

  source.level -= volume
  if not to.starts_with("mix") { source.given_to_wells += volume }
  expect source.level >= (lab.stocks.get(from)?.unusable else lab.unusable)
  if lab.stocks.has(from) { @drawn.get_or_insert(from, 0) += volume }
  expect not lab.stocks.has(to)

  edit target = @vessels.get_or_insert(to, Vessel {})
  for liquid, amount in moved { target.liquids.get_or_insert(liquid, 0.0) += amount }
  target.level += volume
  if @promised.has(from) { target.mixes.add(from) }
  expect not to.starts_with("mix") or target.level <= lab.tube_capacity
  @tip.extend(target.liquids.keys())
}

pub fn Vessel.holds_exactly(self, wanted: Map<Text, Int>) -> Bool {
  @level == wanted.values().sum()
    and @liquids.size == wanted.size
    and wanted.all(
      (liquid, amount) => @liquids.get(liquid) is some(found)
        and (found - F64(amount)).abs() < 0.000001
    )
}
