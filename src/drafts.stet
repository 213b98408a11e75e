// Recipes as they're written, and how `from` and `to` turn one into the volumes for a well.
import ./experiment { Dose, Recipe }
import ./syntax { Mistake }
import ./volume { Amount, Volume }

// One line of a recipe. It has no ingredient if it's the sample's. If it `tops_up`, its volume is
// what the whole well comes to.
pub data Entry { ingredient: Size?, volume: Amount, tops_up: Bool }

// A recipe as it was written. One that's only a base for others needn't be able to fill a well.
pub type Draft { pub readonly name: Text, line: Int, pub readonly entries: List<Entry> }
  claim has_no_repeats(@entries)
  claim @entries.count(entry => entry.tops_up) <= 1

// No two lines are for the same thing.
pub spec fn has_no_repeats(entries: [Entry]) -> Bool {
  every at, entry in entries {
    every earlier in 0..at { entries[earlier].ingredient != entry.ingredient }
  }
}

// `inherited` is the lines of the recipe that this one is `from`.
pub fn Draft.new(name: Str, line: Int, own: [Entry], inherited: [Entry]) -> Draft {
  proved require has_no_repeats(own) and has_no_repeats(inherited)

  // It has its own lines, those of its base that they don't replace, and no others.
  claim if succeeds {
    every entry: Entry {
      result.entries.has(entry)
        == (own.has(entry)
          or (inherited.has(entry) and every mine in own { mine.ingredient != entry.ingredient }))
    }
  }

  // It's only refused if two of those lines would top it up.
  claim fails
    == (own.count(entry => entry.tops_up) + inherited.count(
      base => base.tops_up and own.all(mine => mine.ingredient != base.ingredient)
    ) > 1)

  kept = inherited.filter(base => not own.any(entry => entry.ingredient == base.ingredient))
  entries = own + kept
  if entries.count(entry => entry.tops_up) > 1 {
    fail Mistake { line, message: "only one line of a recipe can top it up with 'to'" }
  }

  Draft { name, line, entries }
}

// How much a recipe has of an ingredient, or of the sample, in hundredths of a microliter.
spec fn amount_in(recipe: Recipe, ingredient: Size?) -> Int {
  if ingredient is none { recipe.sample_volume.units } else { dosed(recipe.doses, ingredient) }
}

spec fn dosed(doses: [Dose], ingredient: Size?) -> Int {
  doses.sum(dose => if ingredient == dose.ingredient { dose.volume.units } else { 0 })
}

spec fn total_of(recipe: Recipe) -> Int {
  recipe.doses.sum(dose => dose.volume.units) + recipe.sample_volume.units
}

// The recipe has each line's volume, comes to the volume after `to`, and has nothing else.
pub spec fn Draft.describes(self, recipe: Recipe) -> Bool {
  recipe.name == @name
    and (every entry in @entries {
      entry.volume.units
        == if entry.tops_up { total_of(recipe) } else { amount_in(recipe, entry.ingredient) }
    })
    and every dose in recipe.doses {
      any entry in @entries { entry.ingredient == dose.ingredient }
    }
}

spec fn fixed_part(entries: [Entry]) -> Int {
  entries.sum(entry => if entry.tops_up { 0 } else { entry.volume.units })
}

// It has some sample, and its lines fit in the well and below the volume after `to`.
spec fn Draft.can_fill(self, well_capacity: Amount) -> Bool {
  fixed = fixed_part(@entries)
  fixed <= well_capacity.units
    and (every entry in @entries {
      if entry.tops_up { fixed <= entry.volume.units <= well_capacity.units }
    })
    and any entry in @entries {
      entry.ingredient is none and (not entry.tops_up or fixed < entry.volume.units)
    }
}

fn Draft.mistake(self, message: Str) -> Mistake {
  Mistake { line: @line, message: "recipe '{@name}' {message}" }
}

// Works out the line that tops the recipe up, and checks that a well can be made from it.
pub fn Draft.finish(self, well_capacity: Amount) -> Recipe {
  claim succeeds == @can_fill(well_capacity)
  claim if succeeds { @describes(result) }

  fixed: Volume = @entries.filter(entry => not entry.tops_up).sum(entry => entry.volume)
  total: Volume = @entries.first_where(entry => entry.tops_up)?.volume else fixed
  prove fixed.units == fixed_part(@entries)
  prove every entry in @entries {
    if entry.tops_up { entry.volume == total }
  }

  if fixed > total {
    fail @mistake("has {volume.show(fixed)} before it's topped up to {volume.show(total)}")
  }

  if total > well_capacity {
    fail @mistake("comes to {volume.show(total)}, but a well holds {volume.show(well_capacity)}")
  }

  if not @entries.any(entry => entry.ingredient is none) {
    fail @mistake("needs a line such as 'sample 2 uL'")
  }

  (doses, for_sample) = amounts(@entries, top_up: total - fixed)
  sample_volume =
    for_sample else fail @mistake("leaves no room for its sample in {volume.show(total)}")
  proof adds_up(@entries, (total - fixed).units)
  Recipe { name: @name, line: @line, doses, sample_volume }
}

spec fn Entry.comes_to(self, top_up: Int) -> Int {
  if @tops_up { top_up } else { @volume.units }
}

// Returns the doses and the sample's volume, leaving out a line that has nothing to top up.
fn amounts(entries: [Entry], top_up: Volume) -> (List<Dose>, Amount?) {
  proved require has_no_repeats(entries) and top_up >= 0
  claim are_amounts_of(entries, top_up.units, result.0, result.1)

  var doses = List<Dose>(), for_sample: Amount? = none
  for at, entry in entries {
    invariant are_amounts_of(entries[..at], top_up.units, doses, for_sample)

    prove dosed(doses, entry.ingredient) == 0
    needed: Volume = if entry.tops_up { top_up } else { entry.volume }
    if needed == 0 { continue }
    if entry.ingredient is some(ingredient) {
      doses.push(Dose { ingredient, volume: needed })
    } else {
      for_sample = needed
    }
  }

  (doses, for_sample)
}

spec fn are_amounts_of(entries: [Entry], top_up: Int, doses: [Dose], for_sample: Amount?) -> Bool {
  sample = for_sample?.units else 0
  (every entry in entries {
    entry.comes_to(top_up)
      == if entry.ingredient is none { sample } else { dosed(doses, entry.ingredient) }
  })
    and (every dose in doses {
      any entry in entries { entry.ingredient == dose.ingredient }
    })
    and (for_sample is none or any entry in entries { entry.ingredient is none })
    and doses.sum(dose => dose.volume.units) + sample
      == entries.sum(entry => entry.comes_to(top_up))
}

proof fn adds_up(entries: [Entry], top_up: Int) {
  claim entries.sum(entry => entry.comes_to(top_up))
    == fixed_part(entries) + entries.count(entry => entry.tops_up) * top_up
}
