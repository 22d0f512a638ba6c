// The steps from the bond on, laid out along an axis. The bond is at 0, the next step at 1, and so
// on. Between two steps, the temperature changes steadily.
import ../rules/curve { Span }
import ../rules/mismatch { Pair }
import ../rules/process { Process }
import ./traces { Sample }

// The way from one step to the next, which is drawn from `start` to `start + 1`.
pub data Leg { start: Int, from: Int, to: Int }

pub fn legs(process: Process) -> List<Leg> {
  claim result.size == process.steps.size - process.bond - 1
  claim every i, leg in result {
    leg.start == i
      and leg.from == process.steps[process.bond + i].celsius
      and leg.to == process.steps[process.bond + i + 1].celsius
  }

  steps = process.steps[process.bond..]
  List.filled_by(steps.size - 1, i => Leg {
    start: i,
    from: steps[i].celsius,
    to: steps[i + 1].celsius,
  })
}

fn Leg.span(self) -> Span {
  claim every celsius: Int {
    result.has(celsius) == (@from <= celsius <= @to or @to <= celsius <= @from)
  }

  Span { low: min(@from, @to), high: max(@from, @to) }
}

fn Leg.x_of(self, celsius: F64) -> F64 {
  if @from == @to { return F64(@start) }
  F64(@start) + (celsius - F64(@from)) / F64(@to - @from)
}

pub fn Leg.mismatch(self, pair: Pair) -> List<Sample> {
  spec corners = traces.mismatch(pair, @span())

  // The line has the corners of the mismatch on the way, and no other points.
  claim if @from != @to {
    result.size == corners.size and every i, corner in corners {
      identical(result[i], Sample { x: @x_of(F64(corner.celsius)), ppm: corner.ppm })
    }
  }

  claim if @from == @to {
    if pair.mismatch_at(@from) is some(held) {
      result.size == 2 and every sample in result { sample.ppm == held }
    } else {
      result.is_empty()
    }
  }

  var samples =
    traces.mismatch(pair, @span()).map(it => Sample { x: @x_of(F64(it.celsius)), ppm: it.ppm })

  // A step that holds the temperature is a level line.
  if @from == @to and samples.first() is some(held) {
    samples.push(Sample { x: held.x + 1.0, ppm: held.ppm })
  }

  samples
}

// Where the process first reaches a temperature.
pub fn first_x_of(legs: [Leg], celsius: Int) -> F64? {
  legs.first_where(leg => leg.span().has(celsius))?.x_of(F64(celsius))
}

pub fn celsius_at(legs: [Leg], x: F64) -> Int? {
  leg = try legs.last_where(it => F64(it.start) <= x)
  exact = F64(leg.from) + F64(leg.to - leg.from) * (x - F64(leg.start))
  exact.round().to_int_clamped(leg.span().low, leg.span().high)
}

// Between them, the legs cover just the temperatures over which the glasses are judged.
pub proof fn legs_cover_the_process(process: Process, celsius: Int) {
  require process.bond + 1 < process.steps.size

  claim process.passes_through(celsius) == any leg in legs(process) { leg.span().has(celsius) }
}
