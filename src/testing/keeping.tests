// A slow model of what's left of a printed plan that's kept after a withdrawal. Like the bench,
// this calls none of the program's code.
import ./bench { Step }
import ./plating { Plate }

// Returns each plate's steps, given the wells that it has left.
pub fn steps_left(earlier: Str, plates: [Plate]) -> List<List<Step>> {
  var left = List<List<Step>>(), labels = Map<Text, Text>()
  for at, page in bench.pages(earlier) {
    var steps = without_needless(bench.steps_on(page), plates[at])
    for edit step in steps {
      if step.to.starts_with("mix ") {
        step.to = labels.get_or_insert(step.to, "mix {labels.size + 1}")
      }

      if step.from.starts_with("mix ") { step.from = labels[step.from] }
    }

    left.push(steps)
  }

  left
}

fn without_needless(steps: [Step], plate: Plate) -> List<Step> {
  left = steps.filter(step => plate.has(step.to) or steps.any(other => other.from == step.to))
  if left.size == steps.size { left } else { without_needless(left, plate) }
}
