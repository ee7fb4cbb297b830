// Splits a lesson file into lines of words, and reads the numbers in them.
import ./wording { short }

// What's wrong with a lesson file. `line` is none if something is missing from the whole file.
pub data Mistake { line: Int?, message: Text }

pub fn Mistake.describe(self) -> Text {
  if @line is some(number) { "line {number}: {@message}" } else { @message }
}

pub data Line { number: Int, words: List<Str> }

// Leaves out comments, which begin with #, and blank lines.
pub fn split(text: Str) -> List<Line> {
  var lines = List<Line>()
  for index, whole in text.trim_prefix("\u{FEFF}").lines() {
    line = Line { number: index + 1, words: whole.cut('#').0.words().list() }

    // An editor may show this as two lines, and a comment on the first would swallow the second.
    if whole.trim().chars.any(is_odd_line_break) {
      fail line.mistake("there's an unusual line break in this line, so retype it with Enter")
    }

    // Names are printed as they're written.
    if line.words.any(word => word.chars.any(char => char.is_unsafe_to_print())) {
      fail line.mistake("there's a control character in this line")
    }

    if not line.words.is_empty() { lines.push(line) }
  }

  lines
}

fn is_odd_line_break(char: Char) -> Bool {
  char is '\r' | '\u{B}' | '\u{C}' | '\u{85}' | '\u{2028}' | '\u{2029}'
}

pub fn Line.mistake(self, message: Str) -> Mistake { Mistake { line: @number, message } }

// The mistake for a line that matches none of `examples`. It shows those that begin as the line
// does, or else all of them.
pub fn Line.unlike(self, examples: [Text]) -> Mistake {
  alike = examples.filter(example => example.words().first() == @words.first())
  shown = if alike.is_empty() { examples } else { alike[..] }
  @mistake("expected something like '{shown.join("' or '")}'")
}

// Reads a number such as 80000 or 80,000.
pub fn Line.whole(self, word: Str, what: Str, low: Int, high: Int) -> Int {
  claim if succeeds { low <= result <= high }

  if word.replace(",", "").to_int() is some(number) and low <= number <= high {
    if not word.has(',') or word == number.with_commas() { return number }
  }

  range = "from {low.with_commas()} to {high.with_commas()}"
  fail @mistake("{what} must be a whole number {range}, not '{word}'")
}

pub fn Line.decimal<D: Decimal>(self, word: Str, what: Str, low: D, high: D) -> D {
  claim if succeeds { low <= result <= high }

  if D.read(word) is some(number) and low <= number <= high { return number }

  range = "from {short(low)} to {short(high)}, in steps of {short(D.units(1))}"
  fail @mistake("{what} must be a number {range}, not '{word}'")
}
