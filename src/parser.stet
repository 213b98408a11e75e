// Reads a recipe file as an Experiment. A name has to be declared above the lines that use it.
import unicode
import ./drafts { Draft, Entry }
import ./equipment
import ./experiment { Experiment, Heading, Purpose, Request, Stock, Subject, recipes_in }
import ./syntax { Line, Mistake }
import ./volume { Volume }

table Kind   | noun: Str {
  ingredient | "an ingredient"
  sample     | "a sample"
  recipe     | "a recipe"
}

data Declaration { kind: Kind, index: Size, line: Int }

// These would be mistaken for a word of the language, or for a label on the plate map.
const reserved_names: List<Text> = ["all", "blank", "sample"]

type Parser {
  experiment: Experiment,
  names: Map<Text, Declaration> = Map(),
  drafts: List<Draft> = [],
  // A recipe only joins the experiment when a request names it. This finds it there by its draft.
  used_drafts: Map<Size, Size> = Map(),
  // The drafts that others are `from`.
  bases: Set<Size> = Set(),
}
  claim every draft, recipe in @used_drafts {
    draft < @drafts.size
      and recipe < @experiment.recipes.size
      and @drafts[draft].describes(@experiment.recipes[recipe])
  }

pub fn parse(text: Str) -> Experiment {
  statements = syntax.statements(text)
  var parser = Parser { experiment: Experiment { equipment: equipment.read(statements) } }
  for statement in statements {
    match statement.keyword {
      :plate | :plates | :pipette | :tubes | :spare => {}
      :ingredient => parser.read_ingredients(statement.line)
      :sample => parser.read_samples(statement.line)
      :recipe => parser.read_recipe(statement.line, statement.body)
      :test => parser.read_test(statement.line)
      :blank => parser.read_blank(statement.line)
      :control => parser.read_control(statement.line)
      :withdraw => parser.read_withdraw(statement.line)
    }
  }

  if parser.experiment.requests.is_empty() {
    fail Mistake {
      line: none,
      message: "the file has no 'test' or 'blank' line, so it fills no well",
    }
  }

  keep_controls_out_of_tests(edit parser.experiment)
  check_controlled_recipes(parser.experiment)
  parser.experiment.headings = parser.headings()
  parser.experiment
}

// This waits for the end of the file, since a `control` line may be below a `test` line.
fn keep_controls_out_of_tests(edit experiment: Experiment) {
  for at in 0..experiment.requests.size {
    request = experiment.requests[at]
    if request.purpose != :test { continue }

    line = request.line
    if request.says_all {
      samples = request.subjects.filter(subject => experiment.purpose_of(subject) == :test)
      if samples.is_empty() {
        fail Mistake { line, message: "no sample is declared above, apart from controls" }
      }

      experiment.requests[at].subjects = samples
    } else if request.subjects.first_where(subject => experiment.purpose_of(subject) == :control)
        is some(:sample(control)) {
      name = experiment.samples[control].name
      fail Mistake { line, message: "'{name}' is a control, so it can't be on a 'test' line" }
    }
  }
}

fn check_controlled_recipes(experiment: Experiment) {
  on_test_lines = recipes_in(experiment.requests.filter(request => request.purpose == :test))
  for request in experiment.requests {
    if request.purpose != :control { continue }
    untested = request.recipes.first_where(recipe => not on_test_lines.has(recipe)) else continue
    name = experiment.recipes[untested].name
    fail Mistake {
      line: request.line,
      message: "recipe '{name}' has a control, but no 'test' line uses it",
    }
  }
}

fn Parser.headings(self) -> List<Heading> {
  List.filled_by(@drafts.size, draft => Heading {
    name: @drafts[draft].name,
    recipe: @used_drafts.get(draft),
    is_base: @bases.has(draft),
  })
}

fn Parser.declare(edit self, line: Line, name: Str, kind: Kind, index: Size) {
  key = unicode.name_key(name)
  if reserved_names.has(key) { fail line.mistake("'{name}' can't be used as a name") }
  if @names.get(key) is some(earlier) {
    fail line.mistake("'{name}' was already declared on line {earlier.line}")
  }

  @names[key] = Declaration { kind, index, line: line.number }
}

fn Parser.find(self, line: Line, name: Str, kind: Kind) -> Size {
  found = @names.get(unicode.name_key(name))
    else fail line.mistake("'{name}' isn't {kind.noun} that's declared above")
  if found.kind != kind {
    fail line.mistake("'{name}' is {found.kind.noun}, but {kind.noun} is needed here")
  }

  found.index
}

fn Parser.read_stocks(self, take line: Line) -> List<Stock> {
  names = line.names()
  has: Volume? = if line.accept("have") { line.volume_or_zero() } else { none }
  unusable = if line.accept("unusable") {
    line.volume_or_zero()
  } else {
    @experiment.equipment.tubes.unusable
  }

  line.end()
  names.map(name => Stock { name, has, unusable })
}

fn Parser.read_ingredients(edit self, line: Line) {
  for stock in @read_stocks(line) {
    @declare(line, stock.name, :ingredient, @experiment.ingredients.size)
    @experiment.ingredients.push(stock)
  }
}

fn Parser.read_samples(edit self, line: Line) {
  for stock in @read_stocks(line) {
    @declare(line, stock.name, :sample, @experiment.samples.size)
    @experiment.samples.push(stock)
  }
}

fn Parser.read_recipe(edit self, take heading: Line, body: [Line]) {
  name = heading.name()
  inherited = @read_base(edit heading)
  heading.end()

  var entries = List<Entry>()
  for line in body {
    entry = @read_entry(line)
    if entries.any(other => other.ingredient == entry.ingredient) {
      fail line.mistake("this is already in the recipe")
    }

    entries.push(entry)
  }

  draft = Draft.new(name, heading.number, entries, inherited)
  @declare(heading, name, :recipe, @drafts.size)
  @drafts.push(draft)
}

// Returns the lines of the recipe that's named after 'from', if there is one.
fn Parser.read_base(edit self, edit heading: Line) -> List<Entry> {
  if not heading.accept("from") { return [] }
  name = heading.name()
  base = @find(heading, name, :recipe)
  @bases.add(base)
  @drafts[base].entries
}

fn Parser.read_entry(self, take line: Line) -> Entry {
  ingredient: Size? = if line.accept("sample") {
    none
  } else {
    name = line.name()
    @find(line, name, :ingredient)
  }

  tops_up = line.accept("to")
  entry = Entry { ingredient, volume: line.amount(), tops_up }
  line.end()
  entry
}

fn Parser.read_test(edit self, take line: Line) {
  says_all = line.accept("all")
  samples: List<Size> = if says_all {
    if @experiment.samples.is_empty() { fail line.mistake("no sample is declared above") }
    List.filled_by(@experiment.samples.size, sample => sample)
  } else {
    @read_list(edit line, :sample)
  }

  @read_request(line, :test, samples.map(sample => Subject.sample(sample)), says_all)
}

fn Parser.read_control(edit self, take line: Line) {
  if line.accept("all") {
    fail line.mistake("a 'control' line names its samples, and can't use 'all'")
  }

  samples = @read_list(edit line, :sample)
  @experiment.controls.extend(samples)
  @read_request(line, :control, samples.map(sample => Subject.sample(sample)))
}

fn Parser.read_blank(edit self, take line: Line) {
  stand_ins = @read_list(edit line, :ingredient)
  @read_request(line, :blank, stand_ins.map(ingredient => Subject.blank(ingredient)))
}

fn Parser.read_withdraw(edit self, take line: Line) {
  if line.accept("all") {
    fail line.mistake("a 'withdraw' line names its samples, and can't use 'all'")
  }

  samples = @read_list(edit line, :sample)
  line.end()
  for sample in samples { _ = @experiment.withdrawn.get_or_insert(sample, line.number) }
}

// A name that's listed twice is refused, since it was probably meant to be another one.
fn Parser.read_list(self, edit line: Line, kind: Kind) -> List<Size> {
  var found = Set<Size>()
  for name in line.names() {
    if not found.add(@find(line, name, kind)) { fail line.mistake("'{name}' is listed twice") }
  }

  found.keys()
}

// Reads what follows the subjects of a test, a control or a blank.
fn Parser.read_request(
  edit self,
  take line: Line,
  purpose: Purpose,
  take subjects: List<Subject>,
  says_all: Bool = false,
) {
  line.skip("with")
  named = @read_list(edit line, :recipe)
  repeats = if line.accept("repeats") {
    line.count("a number of repeats", 1, equipment.max_wells)
  } else {
    1
  }

  line.end()
  recipes = named.map(draft => @use_recipe(draft))
  @experiment.requests.push(Request {
    purpose,
    line: line.number,
    subjects,
    recipes,
    repeats,
    says_all,
  })
}

fn Parser.use_recipe(edit self, draft: Size) -> Size {
  claim if succeeds {
    draft < @drafts.size
      and result < @experiment.recipes.size
      and @drafts[draft].describes(@experiment.recipes[result])
  }

  if @used_drafts.get(draft) is some(recipe) { return recipe }

  recipe = @experiment.recipes.size
  @experiment.recipes.push(@drafts[draft].finish(@experiment.equipment.plate.well_capacity))
  @used_drafts[draft] = recipe
  recipe
}
