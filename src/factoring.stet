// Finds the ingredients that can be premixed.
//
// A mix is described by one portion of it, which is what a single well ends up with. Whatever uses
// a mix takes a whole portion in place of its parts, so factoring never changes a volume.
import ./experiment { Recipe }
import ./volume { Amount, Volume }

pub type Component = ingredient(Size) | mix(Size)
pub data Part { component: Component, volume: Amount }

// A recipe without its sample, or a mix. `copies` is the number of times that it's put together,
// which is the number of a recipe's wells, or 1 for a mix.
pub data Mixture { parts: List<Part>, copies: Int }

// The recipes keep their positions in `mixtures`, and the mixes follow them. A mix that has been
// dissolved has no parts.
pub type Factoring { pub readonly mixtures: List<Mixture>, pub readonly recipe_count: Size }

// How many copies have each two parts. A pair is in the order that mixtures list their parts, which
// is the ingredients by their positions, and then the mixes by theirs.
type PairCounts = Map<(Part, Part), Int>

pub fn parts_of(recipe: Recipe) -> List<Part> {
  doses = recipe.doses.sorted_by(dose => dose.ingredient)
  doses.map(dose => Part { component: :ingredient(dose.ingredient), volume: dose.volume })
}

pub fn portion(parts: [Part]) -> Volume { parts.sum(part => part.volume) }

// Without a mix, each use takes a transfer for each part. With one, it takes a single transfer, and
// the mix takes one for each part.
pub fn saves_transfers(part_count: Int, use_count: Int) -> Bool {
  part_count + use_count < part_count * use_count
}

// Repeatedly takes the two parts that are most often found together, and makes a mix of them and of
// all else that goes wherever they do. That's greedy, so it may not find the fewest transfers.
pub fn factor(recipes: [Recipe], well_counts: [Int]) -> Factoring {
  require well_counts.size == recipes.size

  mixtures = List.filled_by(recipes.size, at => Mixture {
    parts: parts_of(recipes[at]),
    copies: well_counts[at],
  })

  var factoring = Factoring { mixtures, recipe_count: recipes.size }, counts: PairCounts = Map()
  for mixture in factoring.mixtures { count_pairs(edit counts, mixture.parts, mixture.copies) }
  loop {
    (pairs, highest) = commonest(counts)
    if pairs.is_empty() { break }

    // Making a mix never takes a count above the highest, so one search serves every tie.
    for pair in pairs {
      if counts.get(pair) == highest { factoring.extract(pair, edit counts) }
    }
  }

  // What a mix saves is only known once the others have taken their parts of it.
  for mix in factoring.mixes() {
    if not saves_transfers(factoring.mixtures[mix].parts.size, factoring.use_count(mix)) {
      factoring.dissolve(mix)
    }
  }

  factoring
}

// Adds `change` to the count of each pair of these parts.
fn count_pairs(edit counts: PairCounts, parts: [Part], change: Int) {
  for at, second in parts {
    for first in parts[..at] {
      edit count = counts.get_or_insert((first, second), 0)
      count += change
      if count == 0 { _ = counts.swap_remove((first, second)) }
    }
  }
}

// Returns all the pairs that tie for the highest count, and that count. There are no such pairs if
// no two parts are together more than once.
fn commonest(counts: PairCounts) -> (List<(Part, Part)>, Int) {
  var pairs = List<(Part, Part)>(), highest = 2
  for pair, count in counts {
    if count > highest { (pairs, highest) = ([], count) }
    if count == highest { pairs.push(pair) }
  }

  (pairs, highest)
}

fn Factoring.extract(edit self, pair: (Part, Part), edit counts: PairCounts) {
  var users = List<Size>()
  for at, mixture in @mixtures {
    if mixture.parts.has(pair.0) and mixture.parts.has(pair.1) { users.push(at) }
  }

  common =
    @mixtures[users[0]].parts.filter(part => users.all(user => @mixtures[user].parts.has(part)))
  mixed = @add_mix(common)
  count_pairs(edit counts, common, 1)
  for user in users {
    edit mixture = @mixtures[user]
    count_pairs(edit counts, mixture.parts, -mixture.copies)
    mixture.parts.retain(part => not common.has(part))
    mixture.parts.push(mixed)
    count_pairs(edit counts, mixture.parts, mixture.copies)
  }
}

// Returns a part that stands for one portion of the new mix.
fn Factoring.add_mix(edit self, parts: [Part]) -> Part {
  @mixtures.push(Mixture { parts: copy parts, copies: 1 })
  Part { component: :mix(@mixtures.size - 1), volume: portion(parts) }
}

fn Factoring.use_count(self, mix: Size) -> Int {
  @mixtures.sum(mixture => if mixture.parts.any(part => part.component == :mix(mix)) {
    mixture.copies
  } else {
    0
  })
}

// Lists each mix after those that go into it, since a mix's portion is larger than any of its
// parts.
pub fn Factoring.mixes(self) -> List<Size> {
  var mixes = List<Size>()
  for mix in @recipe_count..@mixtures.size {
    if not @mixtures[mix].parts.is_empty() { mixes.push(mix) }
  }

  mixes.sorted_by(mix => portion(@mixtures[mix].parts))
}

// Does without a mix, by giving its parts to all that used it.
pub fn Factoring.dissolve(edit self, mix: Size) {
  parts = replace(edit @mixtures[mix].parts, [])
  for edit mixture in @mixtures {
    at = mixture.parts.find_where(part => part.component == :mix(mix)) else continue
    _ = mixture.parts.remove(at)
    mixture.parts.extend(parts)
  }
}

// Makes one mix of all that a recipe's wells receive, even if that saves no transfers.
pub fn Factoring.premix_whole(edit self, recipe: Size) {
  parts = copy @mixtures[recipe].parts
  if parts.size > 1 { _ = @premix(recipe, parts) }
}

// Takes a recipe out of the mixes that it shares, and gives it its own ingredients again.
pub fn Factoring.unmix(edit self, at: Size, recipe: Recipe) {
  @mixtures[at].parts = parts_of(recipe)
}

// Makes one mix of some of a recipe's parts, and returns its position.
pub fn Factoring.premix(edit self, recipe: Size, parts: [Part]) -> Size {
  mixed = @add_mix(parts)
  @mixtures[recipe].parts.retain(part => not parts.has(part))
  @mixtures[recipe].parts.push(mixed)
  @mixtures.size - 1
}
