// Generated surveys, with what their plates should end up holding.
import ./bench { Lab, Stock }

const well_capacity = 10000

pub type Rows = Int where 1 <= it <= 16
pub type Columns = Int where 1 <= it <= 24
pub type PlateCount = Int where 1 <= it <= 50

// The `plate` line, and the `plates` line if there is one.
pub data Plates { rows: Rows, columns: Columns, allowed: PlateCount? }

// Some of these make premixing hard. Volumes are in hundredths of a microliter.
pub table Kit | least: Int | most: Int | other_least: Int | other_most: Int | tube: Int
    | unusable: Int {
  usual       | 50  | 1000 | 2000 | 20000 | 150000 | 1000
  small_tubes | 50  | 1000 | 2000 | 20000 | 6000   | 500
  tiny_tubes  | 20  | 200  | 200  | 2000  | 1500   | 0
  wasteful    | 50  | 1000 | 2000 | 20000 | 20000  | 15000
  narrow      | 100 | 125  | 700  | 800   | 150000 | 1000
  fixed       | 100 | 100  | 250  | 250   | 50000  | 300
}

// The pipettes that a lab may have beside its kit's two.
pub table Model | least: Int | most: Int {
  p20           | 200        | 2000
  p2            | 20         | 200
  p1000         | 10000      | 100000
  fixed5        | 500        | 500
}

pub table Measure | hundredths: Int {
  one             | 100
  large           | 1000
  odd             | 251
  usual           | 250
  tiny            | 5
}

// What a well is topped up to. Measures often add up to just `snug`, or to more.
pub table Total | hundredths: Int {
  usual         | 5000
  snug          | 1250
  odd           | 3333
  full          | 10000
  too_much      | 10001
}

pub type Ingredient = water | buffer | enzyme | primer | probe | dye
pub type Sample = weir | ford | mill
pub type Control = gblock | tissue
pub type Repeats = Int where 1 <= it <= 6
pub type Spare = Int where 0 <= it <= 30
pub type Doses = List<(Ingredient, Measure)>

pub type Tube = ingredient(Ingredient) | sample(Sample)

pub table Remainder | hundredths: Int {
  zero              | 0
  slight            | 1
  deep              | 25000
}

// What a tube has, beside what the plan would need of it.
pub type Have = just_enough | plenty | just_short | nothing

// The words after a tube's name.
pub data Stocking { tube: Tube, have: Have?, unusable: Remainder? }

fn Tube.name(self) -> Text {
  match self {
    :ingredient(ingredient) => "{ingredient.name}"
    :sample(sample) => "{sample.name}"
  }
}

// The names on a `test`, `blank` or `control` line. Each list is its first name and then the rest.
pub type Subjects =
  | samples(Sample, List<Sample>)
  | all
  | blanks(Ingredient, List<Ingredient>)
  | controls(Control, List<Control>)

// Asks for wells of the recipe that it follows, and of those that are `also` this far above that.
pub data Request { subjects: Subjects, also: List<Distance> = [], repeats: Repeats }
pub type Distance = Int where 1 <= it <= 3

fn Subjects.names(self) -> List<Text> {
  match self {
    :samples(first, others) => Set.of([first] + others).map(sample => "{sample.name}")
    :all => sample_names()
    :blanks(first, others) => Set.of([first] + others).map(stand_in => "{stand_in.name}")
    :controls(first, others) => Set.of([first] + others).map(control => "{control.name}")
  }
}

fn Request.recipes(self, follows: Int) -> List<Int> {
  [follows] + Set.of(@also).map(distance => follows - distance).filter(recipe => recipe >= 0)
}

fn Request.line(self, follows: Int) -> Text {
  subjects = match @subjects {
    :samples(_, _) => "test {@subjects.names().join(", ")}"
    :all => "test all"
    :blanks(_, _) => "blank {@subjects.names().join(", ")}"
    :controls(_, _) => "control {@subjects.names().join(", ")}"
  }

  recipes = @recipes(follows).map(recipe => "r{recipe}").join(", ")
  "{subjects} with {recipes}{if @repeats > 1 { " repeats {@repeats}" } else { "" }}\n"
}

// Each recipe changes a few lines of a common base, or of the recipe before it.
pub data Variation {
  follows_last: Bool,
  changes: Doses,
  sample: Measure,
  total: Total? = none,
  requests: List<Request>,
}

pub data Survey {
  kit: Kit,
  more_pipettes: List<Model> = [],
  spare: Spare,
  stockings: List<Stocking> = [],
  // What tops up a recipe that has a total. If it's none, the sample does.
  filler: Ingredient? = :water,
  base: Doses,
  base_total: Total? = none,
  variations: List<Variation>,
  // If it's none, there's one plate of 384 wells.
  other_plates: Plates? = none,
  // Each has a `withdraw` line. The samples' are above the recipes, and the controls' are below.
  withdrawn_samples: List<Sample> = [],
  withdrawn_controls: List<Control> = [],
}

pub fn Survey.withdrawn(self) -> List<Text> {
  @withdrawn_samples.map(sample => "{sample.name}") + @withdrawn_control_names()
}

pub fn Survey.without_withdraw_lines(self) -> Survey {
  Survey { ..self, withdrawn_samples: [], withdrawn_controls: [] }
}

fn Survey.withdrawn_control_names(self) -> List<Text> {
  @withdrawn_controls.map(control => "{control.name}").filter(name => @control_names().has(name))
}

pub fn Survey.plates(self) -> Plates {
  @other_plates else Plates { rows: 16, columns: 24, allowed: none }
}

// Only those that a `control` line names are declared, or the others would be among `all`.
fn Survey.control_names(self) -> List<Text> {
  requests = @variations.flat_map(variation => variation.requests)
  Control.all
    .map(control => "{control.name}")
    .filter(name => requests.any(request => request.subjects.names().has(name)))
}

fn Survey.pipettes(self) -> Map<Text, (Int, Int)> {
  var pipettes = Map<Text, (Int, Int)>()
  pipettes["small"] = (@kit.least, @kit.most)
  pipettes["large"] = (@kit.other_least, @kit.other_most)
  for model in @more_pipettes { pipettes["{model.name}"] = (model.least, model.most) }
  pipettes
}

fn microliters(hundredths: Int) -> Text { "{hundredths / 100}.{(hundredths % 100).zero_pad(2)} uL" }

data Line { hundredths: Int, tops_up: Bool = false }

// A recipe's lines, by their first words.
type Lines = Map<Text, Line>

fn Survey.lines(self, doses: Doses, sample: Measure?, total: Total?) -> Lines {
  var lines = Map.of(
    doses,
    ((ingredient, measure)) => ("{ingredient.name}", Line { hundredths: measure.hundredths }),
  )
  if sample is some(measure) { lines["sample"] = Line { hundredths: measure.hundredths } }
  if total is some(whole) {
    lines["{@filler?.name else "sample"}"] = Line { hundredths: whole.hundredths, tops_up: true }
  }

  lines
}

fn Survey.base_lines(self) -> Lines { @lines(@base, none, @base_total) }

fn Survey.own_lines(self, variation: Variation) -> Lines {
  @lines(variation.changes, variation.sample, variation.total)
}

fn text_of(lines: Lines) -> Text {
  lines
    .map(
      (
        name,
        line,
      ) => "  {name} {if line.tops_up { "to " } else { "" }}{microliters(line.hundredths)}\n"
    )
    .join("")
}

fn Survey.stocking(self, name: Str) -> Stocking? {
  @stockings.last_where(stocking => stocking.tube.name() == name)
}

fn Survey.unusable(self, name: Str) -> Int {
  @stocking(name)?.unusable?.hundredths else @kit.unusable
}

// What each tube that's given a `have` holds, if a plan draws these amounts from them.
pub fn Survey.holdings(self, drawn: Map<Text, Int>) -> Map<Text, Int> {
  var holdings = Map<Text, Int>()
  for name in tube_names() {
    have = @stocking(name)?.have else continue
    needed = (drawn.get(name) else 0) + @unusable(name)
    holdings[name] = match have {
      :just_enough => needed
      :plenty => 5_000_000
      :just_short => max(needed - 1, 0)
      :nothing => 0
    }
  }

  holdings
}

fn ingredient_names() -> List<Text> { Ingredient.all.map(ingredient => "{ingredient.name}") }
fn sample_names() -> List<Text> { Sample.all.map(sample => "{sample.name}") }
fn tube_names() -> List<Text> { ingredient_names() + sample_names() }

// Neighbors that are stocked alike share a line.
fn Survey.declare(self, keyword: Str, names: [Text], holdings: Map<Text, Int>) -> Text {
  var lines = List<(List<Text>, Text)>()
  for name in names {
    var words = ""
    if holdings.get(name) is some(has) { words.add(" have {microliters(has)}") }
    if @stocking(name)?.unusable is some(own) {
      words.add(" unusable {microliters(own.hundredths)}")
    }

    if lines.last()?.1 != words { lines.push(([], words)) }
    lines[lines.size - 1].0.push(name)
  }

  lines.map(((listed, words)) => "{keyword} {listed.join(", ")}{words}").join("\n")
}

pub fn Survey.source(self, holdings: Map<Text, Int> = Map()) -> Text {
  pipettes = @pipettes()
    .map((name, (least, most)) => "pipette {name} from {microliters(least)} to {microliters(most)}")
  limit = if @plates().allowed is some(allowed) { "plates up to {allowed}" } else { "" }
  var text = """
    plate {@plates().rows} x {@plates().columns} wells of {microliters(well_capacity)}
    {limit}
    {pipettes.join("\n")}
    tubes of {microliters(@kit.tube)} unusable {microliters(@kit.unusable)}
    spare {@spare}%
    {@declare("ingredient", ingredient_names(), holdings)}
    {@declare("sample", @control_names() + sample_names(), holdings)}
    {@withdrawn_samples.map(sample => "withdraw {sample.name}").join("\n")}
    recipe base
    {text_of(@base_lines())}
    """

  for at, variation in @variations {
    text.add(
      "recipe r{at} from {if variation.follows_last and at > 0 { "r{at - 1}" } else { "base" }}\n"
    )
    text.add(text_of(@own_lines(variation)))
    for request in variation.requests { text.add(request.line(follows: at)) }
  }

  for name in @withdrawn_control_names() { text.add("withdraw {name}\n") }

  // It's too late to be one of `all`.
  text + "sample late\n"
}

pub fn Survey.lab(self, holdings: Map<Text, Int> = Map()) -> Lab {
  Lab {
    pipettes: @pipettes(),
    tube_capacity: @kit.tube,
    unusable: @kit.unusable,
    spare_percent: @spare,
    stocks: Map.of(
      ingredient_names() + @control_names() + sample_names(),
      name => (name, Stock { has: holdings.get(name), unusable: @unusable(name) }),
    ),
    samples: sample_names() + @control_names(),
  }
}

// The volumes for one well. If no well can be made, `mistake` is how the program should say so.
pub data Recipe { name: Text, doses: Map<Text, Int>, sample: Int, mistake: Text? }

fn Survey.recipes(self) -> List<Recipe> {
  var recipes = List<Recipe>(), lines = @base_lines()
  for at, variation in @variations {
    if not variation.follows_last { lines = @base_lines() }
    for name, line in @own_lines(variation) { lines[name] = line }
    recipes.push(recipe_of("r{at}", lines))
  }

  recipes
}

fn recipe_of(name: Str, lines: Lines) -> Recipe {
  fixed = lines.values().sum(line => if line.tops_up { 0 } else { line.hundredths })
  total = lines.values().first_where(line => line.tops_up)?.hundredths else fixed
  var doses = Map<Text, Int>()
  for liquid, line in lines {
    amount = if line.tops_up { total - fixed } else { line.hundredths }
    if amount > 0 { doses[liquid] = amount }
  }

  sample = doses.swap_remove("sample") else 0
  mistake: Text? = if fixed > total {
    "recipe '{name}' has {shown(fixed)} before it's topped up to {shown(total)}"
  } else if total > well_capacity {
    "recipe '{name}' comes to {shown(total)}, but a well holds {shown(well_capacity)}"
  } else if not lines.has("sample") {
    "recipe '{name}' needs a line such as 'sample 2 uL'"
  } else if sample == 0 {
    "recipe '{name}' leaves no room for its sample in {shown(total)}"
  } else {
    none
  }

  Recipe { name, doses, sample, mistake }
}

// A volume as the program's messages write it.
pub fn shown(hundredths: Int) -> Text { "{F64(hundredths) / 100.0} µL" }

// A blank's subject is its stand-in. Only a well from a `test` line is in a `set`.
pub data WantedWell { recipe: Recipe, subject: Text, is_blank: Bool, set: Int? }

// What the plate map shows.
pub fn WantedWell.label(self) -> (Text, Text) {
  (if @is_blank { "BLANK" } else { @subject }, @recipe.name)
}

pub fn WantedWell.contents(self) -> Map<Text, Int> {
  var contents = copy @recipe.doses
  contents.get_or_insert(@subject, 0) += @recipe.sample
  contents
}

// They're in the order of the file.
pub fn Survey.wanted_wells(self) -> List<WantedWell> {
  recipes = @recipes()
  var wanted = List<WantedWell>()
  for at, variation in @variations {
    for request in variation.requests {
      is_blank = request.subjects is :blanks(_, _)
      for recipe in request.recipes(follows: at) {
        for subject in request.subjects.names() {
          set: Int? = if request.subjects is :samples(_, _) | :all { wanted.size } else { none }
          well = WantedWell { recipe: recipes[recipe], subject, is_blank, set }
          wanted.grow_by(request.repeats, well)
        }
      }
    }
  }

  wanted
}

// The message for a survey whose wells can't be made with any pipettes or plates.
pub fn mistake_in(wanted: [WantedWell]) -> Text? {
  if wanted.is_empty() {
    return "the file has no 'test' or 'blank' line, so it fills no well"
  }

  for well in wanted {
    if well.recipe.mistake is some(message) { return message }
  }

  for control in wanted.filter(well => well.set is none and not well.is_blank) {
    name = control.recipe.name
    if not wanted.any(well => well.set is not none and well.recipe.name == name) {
      return "recipe '{name}' has a control, but no 'test' line uses it"
    }
  }

  none
}

// The message that names the tubes that are short, if any are.
pub fn shortage_in(lab: Lab, drawn: Map<Text, Int>) -> Text? {
  var lines = ""
  for name, stock in lab.stocks {
    if stock.has is some(has) and drawn.get(name) is some(taken) and has - taken < stock.unusable {
      lines.add("\n  {name} has {shown(has)}, but needs {shown(taken + stock.unusable)}")
      lines.add(" ({shown(taken)} drawn, {shown(stock.unusable)} unusable)")
    }
  }

  if lines.is_empty() { none } else { "there isn't enough in these tubes:{lines}" }
}
