// Surveys that use the whole language at once. One that Stet generates is small, and a single
// impossible line gets it refused, so this makes such lines rare.
import random { Rng }
import ./surveys {
  Control, Doses, Have, Ingredient, Kit, Measure, Model, Plates, Remainder, Request, Sample,
  Stocking, Subjects, Survey, Total, Tube, Variation,
}

fn pick<T: Copy>(edit rng: Rng, items: [T]) -> T { rng.choice(items) else panic("it isn't empty") }

// Returns up to `most` different items.
fn some_of<T: Copy>(edit rng: Rng, items: [T], most: Size) -> List<T> {
  count = rng.between(0, most)
  rng.sample(items, count)
}

fn doses(edit rng: Rng, most: Size) -> Doses {
  some_of(edit rng, Ingredient.all, most)
    .map(ingredient => (ingredient, pick(edit rng, Measure.all)))
}

fn total(edit rng: Rng) -> Total? {
  if rng.chance(0.7) { return none }
  if rng.chance(0.2) { pick(edit rng, Total.all) } else { :usual }
}

fn request(edit rng: Rng) -> Request {
  subjects: Subjects = match rng.below(3) {
    0 => :all
    1 => :samples(pick(edit rng, Sample.all), some_of(edit rng, Sample.all, 2))
    else => :blanks(pick(edit rng, Ingredient.all), some_of(edit rng, Ingredient.all, 1))
  }

  distances: List<surveys.Distance> = [1, 2, 3]
  Request { subjects, also: some_of(edit rng, distances, 2), repeats: rng.between(1, 4) }
}

fn variation(edit rng: Rng) -> Variation {
  Variation {
    follows_last: rng.chance(0.5),
    changes: doses(edit rng, 2),
    sample: if rng.chance(0.1) { pick(edit rng, Measure.all) } else { :usual },
    total: total(edit rng),
    requests: List.filled_by(rng.between(1, 2), _ => request(edit rng)),
  }
}

fn stocking(edit rng: Rng, tube: Tube) -> Stocking {
  have: Have? = if rng.chance(0.3) {
    pick(edit rng, Have.all)
  } else if rng.chance(0.7) {
    :just_enough
  } else {
    none
  }

  Stocking {
    tube,
    have,
    unusable: if rng.chance(0.5) { pick(edit rng, Remainder.all) } else { none },
  }
}

pub fn from_seed(seed: u64) -> Survey {
  var rng = random.new(seed)
  tubes =
    Ingredient.all.map(each => Tube.ingredient(each)) + Sample.all.map(each => Tube.sample(each))
  Survey {
    kit: pick(edit rng, Kit.all),
    more_pipettes: some_of(edit rng, Model.all, 3),
    spare: pick(edit rng, [0, 5, 30]),
    stockings: some_of(edit rng, tubes, 4).map(tube => stocking(edit rng, tube)),
    filler: if rng.chance(0.1) { none } else { pick(edit rng, Ingredient.all) },
    base: doses(edit rng, 6),
    base_total: total(edit rng),
    variations: List.filled_by(rng.between(1, 5), _ => variation(edit rng)),
  }
}

// Its recipes are much alike and all have blanks, and a tube serves only a few of their wells.
pub fn crowded(seed: u64) -> Survey {
  var rng = random.new(seed)
  variations = List.filled_by(rng.between(1, 4), _ => {
    blanks = Request { subjects: :blanks(:water, []), repeats: rng.between(1, 3) }
    samples = Request { subjects: :samples(:weir, []), repeats: rng.between(1, 3) }
    Variation {
      follows_last: rng.chance(0.5),
      changes: doses(edit rng, 1),
      sample: :usual,
      requests: [blanks, samples, request(edit rng)],
    }
  })

  Survey {
    kit: pick(edit rng, [Kit.small_tubes, :tiny_tubes, :wasteful]),
    spare: pick(edit rng, [0, 5, 30]),
    base: [(Ingredient.water, Measure.large)] + doses(edit rng, 3),
    variations,
  }
}

// One of the surveys above, with controls, on plates that are often too small for all of it.
pub fn spread_out(seed: u64) -> Survey {
  var rng = random.new(~seed)
  var survey = if rng.chance(0.5) { from_seed(seed) } else { crowded(seed) }
  for edit varied in survey.variations {
    is_tested = varied.requests.any(asked => asked.subjects is not :blanks(_, _))
    if not rng.chance(if is_tested { 0.7 } else { 0.1 }) { continue }

    controls = Request {
      subjects: :controls(pick(edit rng, Control.all), some_of(edit rng, Control.all, 1)),
      also: if rng.chance(0.2) { [1] } else { [] },
      repeats: rng.between(1, 2),
    }

    varied.requests.insert(rng.between(0, varied.requests.size), controls)
  }

  survey.other_plates = Plates {
    rows: rng.between(2, 4),
    columns: rng.between(4, 8),
    allowed: if rng.chance(0.8) { 50 } else { rng.between(1, 4) },
  }

  survey
}

// A survey on small plates, with some or all of its samples withdrawn, and at times a control.
pub fn with_withdrawals(seed: u64) -> Survey {
  var rng = random.new(seed +% 1)
  Survey {
    ..spread_out(seed),
    withdrawn_samples: [pick(edit rng, Sample.all)] + some_of(edit rng, Sample.all, 3),
    withdrawn_controls: if rng.chance(0.3) { [pick(edit rng, Control.all)] } else { [] },
  }
}

// Its recipes are much alike, and some are only tested on the sample that's withdrawn. So the wells
// that are left often call for other mixes, which may be worse.
pub fn swayed_by_one_sample(seed: u64) -> Survey {
  var rng = random.new(seed)
  variations = List.filled_by(rng.between(2, 4), _ => {
    subjects = pick(edit rng, [Subjects.all, :samples(:weir, [])])
    var requests: List<Request> = [Request { subjects, repeats: rng.between(2, 5) }]
    if rng.chance(0.8) {
      requests.push(Request { subjects: :blanks(:water, []), repeats: 1 })
    }

    Variation {
      follows_last: rng.chance(0.5),
      changes: doses(edit rng, 1),
      sample: :usual,
      requests,
    }
  })

  Survey {
    kit: if rng.chance(0.5) { :small_tubes } else { pick(edit rng, Kit.all) },
    spare: pick(edit rng, [0, 5, 30]),
    base: [(Ingredient.water, Measure.usual), (:dye, :tiny)] + doses(edit rng, 2),
    variations,
    other_plates: Plates { rows: rng.between(2, 6), columns: 8, allowed: 50 },
    withdrawn_samples: [:weir],
  }
}
