pub fn process_of(temperatures: [Celsius], bond: Size = 0) -> Process {
  Process.of(temperatures.map(celsius => ("At {celsius}", celsius)), bond)
    else panic("the test's process is valid")
}

test "the bonded span runs from the coldest to the hottest step, from the bond on" {
  expect process_of([600, -80, 300, 20, 450, 100], bond: 2).bonded_span()
    == Span { low: 20, high: 450 }
}

test "a process that ends at the bond stays at one temperature" {
  expect process_of([20, 300], bond: 1).bonded_span() == Span { low: 300, high: 300 }
}

test "the hottest step may come before the bond" {
  expect process_of([600, 300, 20], bond: 1).hottest().celsius == 600
}

test "a process needs a bonding step" {
  expect Process.of([], 0) is none
  expect Process.of([("Bond", 300)], 1) is none
}
