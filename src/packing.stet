// Shares out the draws on one mix among its tubes. A blank only vouches for its own recipe and for
// the tubes that it's filled from, so a recipe's blanks are spread over the tubes of its samples.
import ./equipment { Equipment }
import ./factoring { Part }
import ./layout { Reaction }
import ./sizing { Load }
import ./transfers { Target }

// Some portions of a mix that a well or another tube is waiting for. Only a well has a `reaction`.
pub data Draw { to: Target, portions: Size, reaction: Reaction? = none }

// One tube's worth of draws.
pub data Batch { draws: List<Draw> = [], load: Load = Load {} }

// What a mix is made of, and the most portions that one tube may be made with.
pub data Mix { parts: List<Part>, limit: Int }

// What a sample's well does in a tube that has no blank of its recipe, once all of those are
// placed. It can only take one back from a tube that isn't made.
type OutOfBlanks = go_without | take_one_back

// Taking a blank back is a last resort. Whether a tube is made isn't known until it's full, so the
// blank may go to one that never needed it. There it takes a well's room, and may get a needless
// tube made. So the first pass takes none back, and stands unless it has cost a tube its blank.
pub fn pack(draws: [Draw], mix: Mix, equipment: Equipment) -> List<Batch> {
  queue = in_plate_order(draws)
  batches = fill_tubes(queue, mix, equipment, :go_without)
  if not wastes_a_blank(batches, mix, equipment) { return batches }
  fill_tubes(queue, mix, equipment, :take_one_back)
}

// Gives draws to one tube until it's full, and then starts another. A recipe's first sample in each
// brings its next blank.
fn fill_tubes(queue: [Draw], mix: Mix, equipment: Equipment, when_out: OutOfBlanks) -> List<Batch> {
  // Each recipe's blanks that no sample has brought along.
  var blanks = queue.filter(draw => draw.is_blank()).group_by(draw => draw.recipe())
  var batches = List<Batch>(), batch = Batch {}
  for draw in queue {
    edit blanks_left = blanks.get_or_insert(draw.recipe(), [])
    if draw.is_blank() and not blanks_left.has(draw) { continue }
    if not batch.has_room([draw], mix, equipment) { batches.push(replace(edit batch, Batch {})) }

    var together: List<Draw> = [draw]
    if batch.needs_blank_for(draw) and mix.can_serve_two(equipment) {
      if not blanks_left.is_empty() {
        together.push(blanks_left.remove(0))
      } else if when_out == :take_one_back
          and take_back_blank(edit batches, draw, mix, equipment) is some(blank) {
        together.push(blank)
      }

      if not batch.has_room(together, mix, equipment) {
        batches.push(replace(edit batch, Batch {}))
      }
    }

    batch.load = with_draws(batch.load, together)
    batch.draws.append(together)
  }

  batches.push(batch)
  batches
}

// Whether a tube lacks a recipe's blank, though one of them went to a tube that isn't made.
fn wastes_a_blank(batches: [Batch], mix: Mix, equipment: Equipment) -> Bool {
  var lacking = Set<Size?>(), wasted = Set<Size?>()
  for batch in batches {
    is_made = batch.is_made(mix, equipment)
    for draw in batch.draws {
      if is_made and batch.needs_blank_for(draw) { lacking.add(draw.recipe()) }
      if not is_made and draw.is_blank() { wasted.add(draw.recipe()) }
    }
  }

  lacking.has_any(wasted)
}

// Removes the first blank of a sample's recipe whose tube isn't made.
fn take_back_blank(edit batches: [Batch], sample: Draw, mix: Mix, equipment: Equipment) -> Draw? {
  for edit batch in batches {
    at = batch.draws.find_where(draw => draw.vouches_for(sample)) else continue
    if not batch.is_made(mix, equipment) { return batch.remove(at) }
  }

  none
}

// Whether each well would get a tube to itself, though some sample has a blank to bring along.
pub fn keeps_blanks_apart(draws: [Draw], mix: Mix, equipment: Equipment) -> Bool {
  not mix.can_serve_two(equipment)
    and not sizing.can_make(mix.parts, 1, equipment)
    and draws.any(draw => draw.is_sample() and draws.any(other => other.vouches_for(draw)))
}

// Whether a batch gets a tube. If it doesn't, its draws get the parts of the mix.
pub fn Batch.is_made(self, mix: Mix, equipment: Equipment) -> Bool {
  factoring.saves_transfers(mix.parts.size, @draws.size)
    or not @draws.all(draw => sizing.can_make(mix.parts, draw.portions, equipment))
}

// Whether a draw is for a sample's well, and the batch has no blank of its recipe.
fn Batch.needs_blank_for(self, draw: Draw) -> Bool {
  draw.is_sample() and not @draws.any(other => other.vouches_for(draw))
}

fn Batch.has_room(self, draws: [Draw], mix: Mix, equipment: Equipment) -> Bool {
  mix.can_serve(with_draws(@load, draws), equipment)
}

fn Batch.remove(edit self, at: Size) -> Draw {
  removed = @draws.remove(at)
  @load = with_draws(Load {}, @draws)
  removed
}

fn Mix.can_serve(self, load: Load, equipment: Equipment) -> Bool {
  sizing.portions_needed(load, factoring.portion(@parts), equipment) <= @limit
}

pub fn Mix.can_serve_two(self, equipment: Equipment) -> Bool {
  @can_serve(Load { for_wells: 2 }, equipment)
}

fn Draw.recipe(self) -> Size? { @reaction?.recipe }
fn Draw.is_sample(self) -> Bool { @reaction?.subject is some(:sample(_)) }
fn Draw.is_blank(self) -> Bool { @reaction?.subject is some(:blank(_)) }

fn Draw.vouches_for(self, sample: Draw) -> Bool { @is_blank() and @recipe() == sample.recipe() }

// Sorts the wells, which puts the blanks after the samples, and leaves the other draws where they
// are. Wells come out of order when they're handed on by another mix's tubes that aren't made.
fn in_plate_order(take draws: List<Draw>) -> List<Draw> {
  var wells = draws.filter(draw => draw.to is :well(_))
  wells.sort_by(draw => if draw.to is :well(well) { -well } else { never })
  for edit draw in draws {
    if draw.to is :well(_) { draw = wells.pop() else panic("there's one for each place") }
  }

  draws
}

fn with_draws(take load: Load, draws: [Draw]) -> Load {
  for draw in draws {
    match draw.to {
      :well(_) => load.for_wells += draw.portions
      :mix(_) => load.for_mixes += draw.portions
    }
  }

  load
}
