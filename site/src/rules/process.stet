// A process: the temperatures that the parts are taken to, in order. At one step they're bonded.
import json { Json }
import ./curve { Celsius, Span }

pub const max_steps = 12

pub const room_celsius = 20

// A step that's no hotter than this counts as having cooled to room temperature.
const warm_room_celsius = 30

pub data Step { key id: Int, name: Text, celsius: Celsius }

// `bond` is the position of the bonding step, so every process has exactly one.
pub type Process { pub readonly steps: List<Step>, pub readonly bond: Size }
  where bond < steps.size and steps.size <= max_steps
  claim every later in 0..@steps.size {
    every earlier in 0..later { @steps[earlier].id != @steps[later].id }
  }

pub Process is Json

// Numbers the steps. It returns none if there are too many, or if `bond` isn't one of them.
pub fn Process.of(steps: [(Text, Celsius)], bond: Size) -> Process? {
  claim (result is not none) == (bond < steps.size <= max_steps)
  claim if result is some(process) {
    process.bond == bond
      and process.steps.size == steps.size
      and every i, step in process.steps { step.name == steps[i].0 and step.celsius == steps[i].1 }
  }

  if bond >= steps.size or steps.size > max_steps { return none }
  numbered = List.filled_by(steps.size, i => Step { id: i, name: steps[i].0, celsius: steps[i].1 })
  Process { steps: numbered, bond }
}

pub fn Process.bonding(self) -> Step { @steps[@bond] }

// Whether the bonded pair is ever at this temperature: at the bond, at a later step, or on the way
// from one of those steps to the next.
pub spec fn Process.passes_through(self, celsius: Int) -> Bool {
  celsius == @steps[@bond].celsius or any i in @bond + 1..@steps.size {
    @steps[i - 1].celsius <= celsius <= @steps[i].celsius
      or @steps[i].celsius <= celsius <= @steps[i - 1].celsius
  }
}

// The temperatures that the bonded pair passes through.
pub fn Process.bonded_span(self) -> Span {
  claim every celsius: Int { result.has(celsius) == @passes_through(celsius) }
  claim result.has(@bonding().celsius)
  claim curve.min_celsius <= result.low and result.high <= curve.max_celsius

  var low: Int = @bonding().celsius, high: Int = @bonding().celsius
  for i in @bond + 1..@steps.size {
    low = min(low, @steps[i].celsius)
    high = max(high, @steps[i].celsius)
  }

  Span { low, high }
}

// The glass is heated at every step, so this counts those before the bond too.
pub fn Process.hottest(self) -> Step {
  claim @steps.has(result)
  claim every step in @steps { step.celsius <= result.celsius }

  @steps.max_by(step => step.celsius) else panic("a process has a bonding step")
}

// Why the matches for a process can't be taken at their word. One that stays at the bond has no
// mismatch at all, and one that stays hot leaves out the shrinking that does most of the harm.
pub type Warning = never_changes | never_cools

pub fn Process.warnings(self) -> List<Warning> {
  claim result.has(:never_changes) == every celsius: Int {
    if @passes_through(celsius) { celsius == @steps[@bond].celsius }
  }

  claim result.has(:never_cools) == every i in @bond..@steps.size { @steps[i].celsius > 30 }

  span = @bonded_span()
  prove @passes_through(span.low) and @passes_through(span.high)
  var warnings = List<Warning>()
  if span.low == span.high { warnings.push(:never_changes) }
  if span.low > warm_room_celsius { warnings.push(:never_cools) }
  warnings
}

pub fn Process.is_full(self) -> Bool { @steps.size == max_steps }

// Adds a last step, unless the process is full.
pub fn Process.add(edit self, name: Str, celsius: Celsius) {
  claim @steps[@bond] == old @steps[@bond]
  claim if old @steps.size == max_steps {
    identical(self, old self)
  } else {
    @steps.last() is some(added) and @steps == old @steps + [Step { id: added.id, name, celsius }]
  }

  if @is_full() { return }
  newest = @steps.max_by(step => step.id) else panic("a process has a bonding step")
  @steps.push(Step { id: newest.id + 1, name, celsius })
}

spec fn Process.has_step(self, id: Int) -> Bool {
  any step in @steps { step.id == id }
}

// The changes below do nothing if no step has the id, as when another tab has just removed it.
fn Process.position_of(self, id: Int) -> Size? { @steps.find_where(step => step.id == id) }

pub fn Process.rename(edit self, id: Int, name: Str) {
  claim @bond == old @bond and @steps.size == old @steps.size
  claim every i, step in old @steps {
    @steps[i] == if step.id == id { Step { ..step, name } } else { step }
  }

  @steps[@position_of(id) else return].name = name
}

pub fn Process.set_celsius(edit self, id: Int, celsius: Celsius) {
  claim @bond == old @bond and @steps.size == old @steps.size
  claim every i, step in old @steps {
    @steps[i] == if step.id == id { Step { ..step, celsius } } else { step }
  }

  @steps[@position_of(id) else return].celsius = celsius
}

pub fn Process.bond_at(edit self, id: Int) {
  claim @steps == old @steps
  claim if old @has_step(id) { @steps[@bond].id == id } else { @bond == old @bond }

  @bond = @position_of(id) else return
}

// The bonding step can't be removed.
pub fn Process.remove(edit self, id: Int) {
  claim @steps[@bond] == old @steps[@bond]
  claim @steps == (old @steps).filter(step => step.id != id or step == old @steps[@bond])

  position = @position_of(id) else return
  if position == @bond { return }
  _ = @steps.remove(position)
  if position < @bond { @bond -= 1 }
}

// Moves a step so that it ends up at position `to`. The bond stays with its step.
pub fn Process.move(edit self, id: Int, to: Size) {
  claim @steps[@bond] == old @steps[@bond]
  claim is_permutation(@steps, old @steps)
  claim if old @has_step(id) and to < old @steps.size {
    @steps[to].id == id
  } else {
    identical(self, old self)
  }

  // The other steps keep their order.
  claim every start, moved in old @steps {
    if moved.id == id and to < @steps.size {
      @steps[..to] + @steps[to + 1..] == (old @steps)[..start] + (old @steps)[start + 1..]
    }
  }

  from = @position_of(id) else return
  if to >= @steps.size { return }
  step = @steps.remove(from)
  @steps.insert(to, step)
  if from == @bond {
    @bond = to
  } else if from < @bond <= to {
    @bond -= 1
  } else if to <= @bond < from {
    @bond += 1
  }
}
