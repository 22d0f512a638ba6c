import ../testing/samples { process_of }

test "the bonded span runs from the coldest to the hottest step, from the bond on" {
  expect process_of([600, -80, 300, 20, 450, 100], bond: 2).bonded_span()
    == Span { low: 20, high: 450 }
}

test "a process that ends at the bond stays at one temperature" {
  expect process_of([20, 300], bond: 1).bonded_span() == Span { low: 300, high: 300 }
}

test "the hottest step may come before the bond" {
  expect process_of([600, 300, 20], bond: 1).hottest().celsius == 600
}

test "a process needs a bonding step" {
  expect Process.of([], 0) is none
  expect Process.of([("Bond", 300)], 1) is none
}

fn temperatures_of(process: Process) -> List<Int> { process.steps.map(step => Int(step.celsius)) }

test "the bond stays with its step through any move" {
  (from, to) = (each(0..4), each(0..4))
  var process = process_of([10, 20, 30, 40], bond: 1)
  process.move(from, to)
  expect process.steps[to].id == from
  expect process.bonding().celsius == 20
}

test "any step but the bonding one can be removed" {
  var process = process_of([10, 20, 30], bond: 1)
  for id in [1, 0, 0, 7] { process.remove(id) }
  expect temperatures_of(process) == [20, 30] and process.bond == 0
}

test "a full process takes no more steps" {
  var process = process_of([300])
  for _ in 0..20 { process.add("Cool", 20) }
  expect process.steps.size == 12
}

test "cooling before the bond doesn't count as cooling after it" {
  expect process_of([20, 300, 31], bond: 1).warnings() == [:never_cools]
  expect process_of([20, 300, 30, 200], bond: 1).warnings().is_empty()
}
