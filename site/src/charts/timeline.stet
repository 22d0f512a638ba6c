// The steps from the bond on, laid out along an axis. The bond is at 0, the next step at 1, and so
// on. Between two steps, the temperature changes steadily.
import ../rules/curve { Span }
import ../rules/mismatch { Pair }
import ../rules/process { Process }
import ./traces { Sample }

// The way from one step to the next, which is drawn from `start` to `start + 1`.
pub data Leg { start: Int, from: Int, to: Int }

pub fn legs(process: Process) -> List<Leg> {
  steps = process.steps[process.bond..]
  List.filled_by(steps.size - 1, i => Leg {
    start: i,
    from: steps[i].celsius,
    to: steps[i + 1].celsius,
  })
}

fn Leg.span(self) -> Span { Span { low: min(@from, @to), high: max(@from, @to) } }

fn Leg.x_of(self, celsius: F64) -> F64 {
  if @from == @to { return F64(@start) }
  F64(@start) + (celsius - F64(@from)) / F64(@to - @from)
}

pub fn Leg.mismatch(self, pair: Pair) -> List<Sample> {
  var samples =
    traces.mismatch(pair, @span()).map(it => Sample { x: @x_of(F64(it.celsius)), ppm: it.ppm })

  // A step that holds the temperature is a level line.
  if @from == @to and samples.first() is some(held) {
    samples.push(Sample { x: held.x + 1.0, ppm: held.ppm })
  }

  samples
}

// Where the process first reaches a temperature.
pub fn first_x_of(legs: [Leg], celsius: Int) -> F64? {
  legs.first_where(leg => leg.span().has(celsius))?.x_of(F64(celsius))
}

pub fn celsius_at(legs: [Leg], x: F64) -> Int? {
  leg = try legs.last_where(it => F64(it.start) <= x)
  exact = F64(leg.from) + F64(leg.to - leg.from) * (x - F64(leg.start))
  exact.round().to_int_clamped(leg.span().low, leg.span().high)
}
