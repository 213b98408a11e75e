// Draws the plate, with each well's sample above its recipe.
import unicode
import ./experiment { Experiment, Subject }
import ./layout { Reaction }

// A wider map is cut between columns, so that a terminal or a printer doesn't wrap its lines.
const page_width = 100

pub fn draw(experiment: Experiment, wells: [Reaction?]) -> Text {
  columns = experiment.equipment.plate.columns
  var panels = List<Text>(), first = 0
  while first < columns {
    var end = first + 1
    while end < columns and fits(panel(experiment, wells, first, end + 1)) { end += 1 }
    panels.push(panel(experiment, wells, first, end))
    first = end
  }

  panels.join("\n")
}

fn fits(panel: Str) -> Bool {
  panel.lines().all(line => unicode.display_width(line) <= page_width)
}

// Draws the columns from `first` up to `end`.
fn panel(experiment: Experiment, wells: [Reaction?], first: Int, end: Int) -> Text {
  var heading: List<Text> = [""]
  for column in first..end { heading.push("{column + 1}") }

  var lines: List<List<Text>> = [heading]
  for row, row_wells in wells.chunks(experiment.equipment.plate.columns) {
    var subjects: List<Text> = [layout.row_name(row)], recipes: List<Text> = [""]
    for well in row_wells[first..end] {
      if well is some(reaction) {
        subjects.push(label(experiment, reaction.subject))
        recipes.push(experiment.recipes[reaction.recipe].name)
      } else {
        subjects.push("-")
        recipes.push("")
      }
    }

    lines.push(subjects)
    if recipes.any(name => not name.is_empty()) { lines.push(recipes) }
  }

  unicode.format_table(lines, [])
}

fn label(experiment: Experiment, subject: Subject) -> Str {
  match subject {
    :sample(sample) => experiment.samples[sample].name
    :blank(_) => "BLANK"
  }
}
