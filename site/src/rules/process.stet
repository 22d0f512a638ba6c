// A process: the temperatures that the parts are taken to, in order. At one step they're bonded.
import json { Json }
import ./curve { Celsius, Span }

pub const max_steps = 12

pub data Step { key id: Int, name: Text, celsius: Celsius }

// `bond` is the position of the bonding step, so every process has exactly one.
pub type Process { pub readonly steps: List<Step>, pub readonly bond: Size }
  where bond < steps.size and steps.size <= max_steps

pub Process is Json

// Numbers the steps. It returns none if there are too many, or if `bond` isn't one of them.
pub fn Process.of(steps: [(Text, Celsius)], bond: Size) -> Process? {
  if bond >= steps.size or steps.size > max_steps { return none }
  numbered = List.filled_by(steps.size, i => Step { id: i, name: steps[i].0, celsius: steps[i].1 })
  Process { steps: numbered, bond }
}

pub fn Process.bonding(self) -> Step { @steps[@bond] }

// Whether the bonded pair is ever at this temperature: at the bond, at a later step, or on the way
// from one of those steps to the next.
pub spec fn Process.passes_through(self, celsius: Int) -> Bool {
  celsius == @steps[@bond].celsius or any i in @bond + 1..@steps.size {
    @steps[i - 1].celsius <= celsius <= @steps[i].celsius
      or @steps[i].celsius <= celsius <= @steps[i - 1].celsius
  }
}

// The temperatures that the bonded pair passes through.
pub fn Process.bonded_span(self) -> Span {
  claim every celsius: Int { result.has(celsius) == @passes_through(celsius) }
  claim result.has(@bonding().celsius)
  claim curve.min_celsius <= result.low and result.high <= curve.max_celsius

  var low: Int = @bonding().celsius, high: Int = @bonding().celsius
  for i in @bond + 1..@steps.size {
    low = min(low, @steps[i].celsius)
    high = max(high, @steps[i].celsius)
  }

  Span { low, high }
}

// The glass is heated at every step, so this counts those before the bond too.
pub fn Process.hottest(self) -> Step {
  claim @steps.has(result)
  claim every step in @steps { step.celsius <= result.celsius }

  @steps.max_by(step => step.celsius) else panic("a process has a bonding step")
}
