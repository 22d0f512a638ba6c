// The glasses that have been pinned, to be compared.
import json { Json }
import ./screening { Finding }

pub const max_finalists = 5

// With nothing pinned, this many of the best matches are compared.
const stand_ins = 3

pub type Color = Int where 0 <= it < max_finalists

// A glass keeps its color for as long as it's pinned.
pub data Pin { name: Text, color: Color }

pub type Pins { pub readonly all: List<Pin> = [] } where all.size <= max_finalists
  claim every later in 0..@all.size {
    every earlier in 0..later {
      @all[earlier].name != @all[later].name and @all[earlier].color != @all[later].color
    }
  }

pub Pins is Json

pub fn Pins.new() -> Pins { Pins {} }

pub spec fn Pins.has(self, name: Str) -> Bool {
  any pin in @all { pin.name == name }
}

pub fn Pins.color_of(self, name: Str) -> Color? {
  claim if result is some(color) { @all.has(Pin { name, color }) } else { not @has(name) }

  @all.first_where(pin => pin.name == name)?.color
}

// Returns false if the glass can't be pinned, since every color is taken.
pub fn Pins.toggle(edit self, name: Str) -> Bool {
  claim result == (old @has(name) or old @all.size < max_finalists)
  claim if result { @has(name) != old @has(name) } else { identical(self, old self) }

  // Every other glass stays as it was, in the color that it had.
  claim every pin: Pin {
    if pin.name != name { @all.has(pin) == (old @all).has(pin) }
  }

  if @all.find_where(pin => pin.name == name) is some(position) {
    _ = @all.remove(position)
    return true
  }

  for color in 0..max_finalists {
    if @all.all(pin => pin.color != color) {
      @all.push(Pin { name, color })
      return true
    }
  }

  false
}

// A glass keeps its pin, and its color, under a new name.
pub fn Pins.rename(edit self, from: Str, to: Str) {
  proved require to == from or not @has(to)
  claim @all.size == old @all.size
  claim every i, pin in old @all {
    @all[i] == if pin.name == from { Pin { ..pin, name: to } } else { pin }
  }

  @all[@all.find_where(pin => pin.name == from) else return].name = to
}

pub fn Pins.retain(edit self, keeps: fn(Str) -> Bool) {
  claim @all == (old @all).filter(pin => keeps(pin.name))

  @all.retain(pin => keeps(pin.name))
}

pub data Finalist { finding: Finding, color: Color }

// A pinned glass stays a finalist even if it stops passing, so that one can see what went wrong.
pub fn Pins.finalists(self, findings: [Finding]) -> List<Finalist> {
  // The finalists are just the pinned glasses, in the ranking's order and in their own colors.
  claim if not @all.is_empty() {
    result.map(it => it.finding) == findings.filter(it => @has(it.glass.name))
      and every it in result {
        @all.has(Pin { name: it.finding.glass.name, color: it.color })
      }
  }

  // With nothing pinned, they're the first three that passed, or as many as did.
  claim if @all.is_empty() {
    best = findings.filter(it => it.verdict is :passed(_))
    result.size == min(best.size, 3)
      and every i, it in result { it.finding == best[i] and it.color == i }
  }

  if @all.is_empty() {
    passed = screening.listed_under(findings, :passed)
    return List.filled_by(min(passed.size, stand_ins), i => Finalist {
      finding: passed[i],
      color: i,
    })
  }

  findings.filter_map(finding => Finalist { finding, color: try @color_of(finding.glass.name) })
}

// The harm to avoid is that one glass's curve is taken for another's.
pub proof fn colors_tell_finalists_apart(pins: Pins, findings: [Finding]) {
  claim every a in pins.finalists(findings) {
    every b in pins.finalists(findings) {
      if a.color == b.color { a.finding.glass.name == b.finding.glass.name }
    }
  }
}

test "a glass keeps its color, and a freed color is used again" {
  var pins = Pins()
  for name in ["A", "B", "C", "D", "E"] { expect pins.toggle(name) }
  expect not pins.toggle("F")
  expect pins.toggle("B") and pins.toggle("F")
  expect ["A", "B", "C", "F"].map(name => pins.color_of(name) else -1) == [0, -1, 2, 1]
}
