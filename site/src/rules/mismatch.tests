import ../testing/samples { every_ten_degrees, process_of }

const straight = every_ten_degrees(0, [0, 100, 200, 300, 400])

// This agrees with `straight` at both ends, and sags by 60 ppm at 20 °C.
const sagging = every_ten_degrees(0, [0, 70, 140, 280, 400])

fn worst(glass: Curve, partner: Curve, process: Process) -> Peak? {
  peaks(glass, partner, process)?.worst()
}

test "the worst mismatch can lie between two steps that both match" {
  expect worst(sagging, straight, process_of([40, 0])) == Peak { mismatch: 60.0, celsius: 20 }
  expect worst(straight, sagging, process_of([40, 0])) == Peak { mismatch: -60.0, celsius: 20 }
}

test "mismatch starts from zero at the bond, and follows later steps in both directions" {
  expect worst(sagging, straight, process_of([20, 13])) == Peak { mismatch: -21.0, celsius: 13 }
  expect worst(sagging, straight, process_of([20, 13, 35, 20]))
    == Peak { mismatch: -50.0, celsius: 35 }
}

test "steps before the bond add no mismatch, and need no measurements" {
  expect worst(sagging, straight, process_of([500, 20, 40, 35], bond: 2))
    == Peak { mismatch: 10.0, celsius: 35 }
}

test "one degree outside either curve leaves no answer" {
  short = every_ten_degrees(10, [0, 100, 200])
  expect worst(short, straight, process_of([30, 10])) == Peak { mismatch: 0.0, celsius: 10 }
  for steps in [process_of([31, 10]), process_of([30, 9]), process_of([20, 31, 20])] {
    expect worst(short, straight, steps) is none
    expect worst(straight, short, steps) is none
  }
}

test "of equal stretches or squeezes, the coldest is given, and is the worst" {
  wavy = every_ten_degrees(0, [-7, 107, 193, 307, 400])
  found = peaks(wavy, straight, process_of([40, 0])) else panic("both curves cover the process")
  expect found.stretch() == Peak { mismatch: 7.0, celsius: 0 }
  expect found.squeeze() == Peak { mismatch: -7.0, celsius: 10 }
  expect found.worst() == found.stretch()
  expect worst(straight, wavy, process_of([40, 0])) == Peak { mismatch: -7.0, celsius: 0 }
}

type Reading = Int where -100_000 <= it <= 100_000

// A plain model of a curve, in floating point, for any temperature from 0 to 40 °C.
fn length_at(readings: [Reading], celsius: F64) -> F64 {
  index = (celsius / 10.0).floor().to_int_clamped(0, 3)
  share = celsius / 10.0 - F64(index)
  F64(readings[index]) * (1.0 - share) + F64(readings[index + 1]) * share
}

type Mild = Int where 0 <= it <= 40

test "it agrees with a walk through the steps, a small part of a degree at a time" (
  glass: [Reading; 5],
  partner: [Reading; 5],
  steps: [Mild; 4],
) {
  gap_at_bond = length_at(partner, F64(steps[1])) - length_at(glass, F64(steps[1]))
  var largest = 0.0
  for leg in 1..3 {
    parts = 4 * (steps[leg + 1] - steps[leg]).abs()
    direction = if steps[leg + 1] > steps[leg] { 0.25 } else { -0.25 }
    for part in 0..=parts {
      celsius = F64(steps[leg]) + direction * F64(part)
      gap = length_at(partner, celsius) - length_at(glass, celsius)
      largest = max(largest, (gap - gap_at_bond).abs())
    }
  }

  found = worst(
    every_ten_degrees(0, glass.map(it => it)),
    every_ten_degrees(0, partner.map(it => it)),
    process_of(steps.map(it => it), bond: 1),
  ) else panic("both curves cover the process")
  expect (F64(found.size().units) / 10.0 - largest).abs() < 0.000001
}
