// Splits a recipe file into statements, and reads the words of a line.
import unicode
import ./volume { Amount, Volume }

// Something that's wrong with a recipe file. It has no line if it's about the whole file.
pub data Mistake { line: Int?, message: Text }

pub type Keyword =
  | plate
  | pipette
  | tubes
  | spare
  | ingredient
  | sample
  | recipe
  | test
  | blank
  | control
  | plates
  | withdraw

// A line that begins with a keyword, and the indented lines below it.
pub data Statement { keyword: Keyword, line: Line, body: List<Line> = [] }

// The words of one line, and how many of them have been read.
pub type Line { pub readonly number: Int, words: List<Text>, at: Size = 0 }

// Where a line stands. A commented-out heading ends the recipe above it, so no more lines can join
// that. But what comes next may still be a recipe's line that has lost its indent.
type Place = in_recipe | after_recipe | elsewhere

pub fn statements(text: Str) -> List<Statement> {
  var found = List<Statement>(), place = Place.elsewhere
  for at, source in with_plain_line_breaks(text.trim_prefix("\u{feff}")).lines() {
    if place == :in_recipe and is_commented_out_heading(source) { place = :after_recipe }

    code = without_comment(source, number: at + 1)
    words = unicode.words(code.replace(",", " , ")).map(word => copy word)
    var line = Line { number: at + 1, words }
    if line.is_done() { continue }

    if code.chars.first() is some(first) and first.is_space() {
      if place != :in_recipe { fail line.mistake("only a recipe's lines are indented") }
      found[found.size - 1].body.push(line)
    } else {
      keyword = line.keyword()

      // 5uL is a name too, so `sample 5uL` would otherwise declare a sample.
      if place != :elsewhere and keyword == :sample and has_only_a_volume_left(line) {
        fail line.mistake("this looks like a line of the recipe above, but it isn't indented")
      }

      found.push(Statement { keyword, line })
      place = if keyword == :recipe { :in_recipe } else { :elsewhere }
    }
  }

  found
}

fn is_commented_out_heading(source: Str) -> Bool {
  if not source.starts_with("#") { return false }

  var comment = source
  while comment.strip_prefix("#") is some(rest) { comment = unicode.trim(rest) }
  unicode.words(comment).first() == "recipe"
}

fn has_only_a_volume_left(take line: Line) -> Bool {
  _ = line.accept("to")
  _ = line.volume_or_zero() catch _ { return false }
  line.is_done()
}

// An editor may show any of these as a new line. CR LF comes first, so that it counts as one.
const line_breaks: List<Text> = ["\r\n", "\r", "\u{b}", "\u{c}", "\u{85}", "\u{2028}", "\u{2029}"]

fn with_plain_line_breaks(text: Str) -> Text {
  var plain = copy text
  for line_break in line_breaks { plain = plain.replace(line_break, "\n") }
  plain
}

// A '#' is refused where it could be meant as part of a name, as in site#1 or site #1.
fn without_comment(source: Str, number: Int) -> Str {
  (code, some(comment)) = source.cut('#') else return source
  if unicode.trim(code).is_empty() { return code }

  ends_a_word = code.chars.last() is some(before) and not before.is_space()
  starts_a_number = comment.chars.first() is some(after) and after.is_digit()
  if ends_a_word or starts_a_number {
    fail Mistake {
      line: number,
      message: "a name can't have '#', and a comment needs a space on each side of it",
    }
  }

  code
}

pub fn Line.mistake(self, message: Str) -> Mistake { Mistake { line: @number, message } }

// The mistake of finding the next word where `wanted` belongs.
fn Line.expected(self, wanted: Str) -> Mistake {
  found = if @words.get(@at) is some(word) { "'{word}'" } else { "the end of the line" }
  @mistake("expected {wanted}, but found {found}")
}

fn Line.is_done(self) -> Bool { @at >= @words.size }

pub fn Line.end(self) {
  if not @is_done() { fail @expected("the end of the line") }
}

// Skips the next word if it's this one, and returns whether it was.
pub fn Line.accept(edit self, word: Str) -> Bool {
  if @is_done() or @words[@at] != word { return false }
  @at += 1
  true
}

pub fn Line.skip(edit self, word: Str) {
  if not @accept(word) { fail @expected("'{word}'") }
}

fn Line.keyword(edit self) -> Keyword {
  for keyword in Keyword.all {
    if @accept(keyword.name) { return keyword }
  }

  choices = Keyword.all.map(keyword => "{keyword.name}").join(", ")
  fail @expected("an indented line of a recipe, or one of {choices}")
}

// Names may begin with a digit, since sample codes often do. They can't begin with punctuation, so
// none looks like the - of an empty well.
fn is_name(word: Str) -> Bool {
  for at, c in unicode.nfc(word).char_list() {
    is_punctuation = c is '-' | '_' | '.' | '/' | '+'
    if not (unicode.is_letter(c) or unicode.is_digit(c) or (is_punctuation and at > 0)) {
      return false
    }
  }

  true
}

pub fn Line.name(edit self) -> Text {
  if @is_done() or not is_name(@words[@at]) { fail @expected("a name") }
  @at += 1
  @words[@at - 1]
}

// Reads one or more names, with commas between them.
pub fn Line.names(edit self) -> List<Text> {
  var names: List<Text> = [@name()]
  while @accept(",") { names.push(@name()) }
  names
}

const number_characters = ascii_set("0123456789.")

// Lets a unit follow its number with no space, by splitting a word such as 10uL in two.
fn Line.detach_unit(edit self) {
  word = copy @words.get(@at) else return
  end = word.skip(0, number_characters)
  if 0 < end < word.size {
    @words[@at] = word[..end]
    @words.insert(@at + 1, word[end..])
  }
}

// Reads a whole number. `what` names it in a mistake, as in "a number of rows".
pub fn Line.count(edit self, what: Str, least: Int, most: Int) -> Int {
  claim if succeeds { least <= result <= most }

  @detach_unit()
  if @words.get(@at) is some(word) and word.to_int() is some(count) and least <= count <= most {
    @at += 1
    return count
  }

  fail @expected("{what} from {least} to {most}")
}

pub fn Line.volume_or_zero(edit self) -> Volume {
  @detach_unit()
  [number, unit, ..] = @words[@at..] else fail @expected("a volume with its unit, such as 2.5 uL")
  found = volume.parse(number, unit) else fail @mistake(
    "expected a volume in uL or mL, in steps of 0.01 uL and up to 1000 mL, "
      + "but found '{number} {unit}'"
  )

  @at += 2
  found
}

pub fn Line.amount(edit self) -> Amount {
  Amount.of(@volume_or_zero()) else fail @mistake("this volume can't be zero")
}
