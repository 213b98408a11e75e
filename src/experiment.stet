// What a recipe file asks for. Ingredients, samples and recipes are known by their positions in an
// Experiment's lists.
import ./equipment { Equipment, max_wells }
import ./volume { Amount, Volume }

// The tube of an ingredient or a sample. If the file doesn't say what it `has`, the plan says how
// much to put in it.
pub data Stock { name: Text, has: Volume?, unusable: Volume }

// How much of one ingredient goes in a well.
pub data Dose { ingredient: Size, volume: Amount }

// No two doses have the same ingredient.
pub data Recipe { name: Text, line: Int, doses: List<Dose>, sample_volume: Amount }

// A `recipe` line. It only has a `recipe` in the experiment if a request names it. It `is_base` if
// another is `from` it.
pub data Heading { name: Text, recipe: Size?, is_base: Bool }

// What fills a recipe's place for a sample. A blank names the ingredient that stands in for one.
pub type Subject = sample(Size) | blank(Size)

pub type Repeats = Int where 1 <= it <= max_wells

// What a well is for, which is the word that its request's line begins with.
pub type Purpose = test | control | blank

// Asks for `repeats` wells of each subject with each recipe.
pub data Request {
  purpose: Purpose,
  line: Int,
  subjects: List<Subject>,
  recipes: List<Size>,
  repeats: Repeats,
  // Whether its line has `all` in place of a list of samples.
  says_all: Bool = false,
}

pub data Experiment {
  equipment: Equipment,
  ingredients: List<Stock> = [],
  samples: List<Stock> = [],
  // The samples that are positive controls.
  controls: Set<Size> = Set(),
  // The samples that are withdrawn, each with the first line that says so. They stay in `requests`.
  withdrawn: Map<Size, Int> = Map(),
  recipes: List<Recipe> = [],
  // In the order of the file, which `recipes` needn't be.
  headings: List<Heading> = [],
  requests: List<Request> = [],
}

pub fn Experiment.purpose_of(self, subject: Subject) -> Purpose {
  match subject {
    :sample(sample) => if @controls.has(sample) { :control } else { :test }
    :blank(_) => :blank
  }
}

pub fn Experiment.is_withdrawn(self, subject: Subject) -> Bool {
  subject is :sample(sample) and @withdrawn.has(sample)
}

// What the file asks for without its `withdraw` lines.
pub fn Experiment.before_withdrawals(self) -> Experiment {
  claim result.withdrawn.is_empty()
  claim identical(Experiment { ..result, withdrawn: @withdrawn }, self)

  Experiment { ..self, withdrawn: Map() }
}

// All that a well of this recipe holds.
pub fn Recipe.total(self) -> Volume { @doses.sum(dose => dose.volume) + @sample_volume }

pub spec fn names_recipe(requests: [Request], recipe: Size) -> Bool {
  any request in requests { request.recipes.has(recipe) }
}

// The recipes that some requests name, in the order that they first do.
pub fn recipes_in(requests: [Request]) -> Set<Size> {
  claim every recipe: Size { result.has(recipe) == names_recipe(requests, recipe) }

  var named = Set<Size>()
  for request in requests { named.extend(request.recipes) }
  named
}
