// The labels under a chart that goes step by step. They never touch.
import ../rules/process { Step }
import ../words
import ./plot { Scale, Tick }

const least_gap_pixels = 8.0

// Each step gets a tick, whose label is blank if there's no room for it. The room goes first to
// the two ends, then to the other temperatures, and only then to names.
pub fn ticks(steps: [Step], scale: Scale) -> List<Tick> {
  var placed = List.filled_by(steps.size, i => Tick { pixel: scale.pixel(F64(i)), label: "" })
  order = List.filled_by(steps.size, i => i).sorted_by(i => 0 < i < steps.size - 1)
  for i in order {
    label_if_room(edit placed, i, words.signed(steps[i].celsius))
  }

  for i in order {
    label_if_room(edit placed, i, "{steps[i].name} {words.signed(steps[i].celsius)}".trim())
  }

  placed
}

fn label_if_room(edit placed: List<Tick>, position: Int, label: Str) {
  (left, right) = edges(placed, position, label)
  for i, other in placed {
    if i == position or other.label.is_empty() { continue }
    (other_left, other_right) = edges(placed, i, other.label)
    if left < other_right + least_gap_pixels and other_left < right + least_gap_pixels { return }
  }

  placed[position].label = label
}

// A label is centered on its tick, but style.css turns the first and the last inward.
fn edges(placed: [Tick], position: Int, label: Str) -> (F64, F64) {
  var width = 0.0
  for letter in label.chars { width += most_pixels(letter) }
  share_before = if position == 0 { 0.0 } else if position == placed.size - 1 { 1.0 } else { 0.5 }
  left = placed[position].pixel - width * share_before
  (left, left + width)
}

// Markup can't measure text, so this allows for a wide font at a chart's 11 pixels.
table most_pixels(letter: Char) -> F64 {
  ' '                                    => 4.0
  'm' or 'w' or 'M' or 'W' or '@' or '%' => 11.0
  '0'..='9' or 'a'..='z'                 => 7.0
  '!'..='~' or '−'                       => 9.5
  else                                   => 16.0
}
