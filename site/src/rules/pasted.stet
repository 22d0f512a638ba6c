// Readings as they're pasted from a spreadsheet, a line for each.
import unicode
import ./curve { Celsius, Curve, Length, Ppm, Reading }
import ./numbers

pub type Mistake = not_two_numbers | bad_temperature | bad_length | repeats(earlier_line: Int)

// Lines count from 1, and that includes those that are skipped.
pub data BadLine { key line: Int, mistake: Mistake }

// The readings are in the order they were pasted.
pub data Pasted { readings: List<Reading> = [], bad_lines: List<BadLine> = [] }

pub fn read(text: Str) -> Pasted {
  // The harm to avoid is a reading that's left out without a word.
  claim every i, line in text.lines() {
    is_skipped(line, is_first: i == first_filled(text.lines()))
      or (any bad in result.bad_lines { bad.line == i + 1 })
      or (read_line(line) is :good(reading) and result.readings.has(reading))
  }

  lines = text.lines()
  first = first_filled(lines)
  var pasted = Pasted {}, line_with = Map<Int, Int>()
  for i, line in lines {
    if is_skipped(line, is_first: i == first) { continue }
    match read_line(line) {
      :bad(mistake) => pasted.bad_lines.push(BadLine { line: i + 1, mistake })
      :good(reading) => if line_with.get(reading.celsius) is some(earlier) {
        pasted.bad_lines.push(BadLine { line: i + 1, mistake: :repeats(earlier) })
      } else {
        line_with[reading.celsius] = i + 1
        pasted.readings.push(reading)
      }
    }
  }

  pasted
}

// One bad line is enough for there to be no curve.
pub fn Pasted.curve(self) -> Curve? {
  claim if result is some(found) {
    @bad_lines.is_empty() and is_permutation(found.readings, @readings)
  }

  if @bad_lines.is_empty() { Curve.of(@readings) } else { none }
}

// The text that a form starts with. It ends in a new line, ready for another reading.
pub fn written(curve: Curve) -> Text {
  curve.readings.map(it => "{it.celsius}, {"{it.ppm}".replace(".0", "")}\n").join("")
}

fn first_filled(lines: [Str]) -> Int? {
  lines.find_where(line => not unicode.trim(line).is_empty())
}

fn is_skipped(line: Str, is_first: Bool = false) -> Bool {
  opening = unicode.trim(line).chars.first() else return true
  is_first and unicode.is_letter(opening)
}

type Line = good(Reading) | bad(Mistake)

fn read_line(line: Str) -> Line {
  (first, second) = two_cells(line) else return :bad(:not_two_numbers)
  degrees = numbers.whole_allowing_point(first) else return :bad(:bad_temperature)
  celsius = Celsius.of(degrees) else return :bad(:bad_temperature)
  tenths = numbers.decimal(second, places: 1) else return :bad(:bad_length)
  ppm = Length.of(Ppm.units(tenths)) else return :bad(:bad_length)
  :good(Reading { celsius, ppm })
}

// A comma or a semicolon may have spaces round it, but it can only come between the two.
fn two_cells(line: Str) -> (Text, Text)? {
  spaced = line.replace(";", ",").replace(",", " , ")
  match unicode.words(spaced) {
    [first, second] | [first, ",", second] if first != "," and second != "," => (first, second)
    else => none
  }
}
