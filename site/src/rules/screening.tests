import ../testing/samples { every_ten_degrees, process_of }
import ./curve { Celsius }

// A straight curve from 0 to 100 °C.
fn straight(ppm_per_reading: Int) -> Curve {
  every_ten_degrees(0, List.filled_by(11, i => i * ppm_per_reading))
}

fn sample(name: Str, ppm_per_reading: Int, softens_at: Int = 500) -> Glass {
  Glass {
    name,
    family: "Test",
    density: 2.5,
    stiffness: 70,
    softens_at,
    curve: straight(ppm_per_reading),
  }
}

fn demands_of(temperatures: [Celsius], bond: Size = 0) -> Demands {
  Demands {
    partner: straight(30),
    process: process_of(temperatures, bond: bond),
    tolerance: 50.0,
    limits: Limits {},
  }
}

test "a mismatch of exactly the tolerance passes" {
  expect judge(sample("A", 35), demands_of([100, 0])) is :passed(at_limit)
    and at_limit.worst() == Peak { mismatch: 50.0, celsius: 0 }
  expect judge(sample("B", 24), demands_of([100, 16])) is :rejected(over)
    and over.worst() == Peak { mismatch: -50.4, celsius: 16 }
}

test "with no tolerance, any mismatch passes" {
  expect judge(sample("A", 900), Demands { ..demands_of([100, 0]), tolerance: none }) is :passed(_)
}

test "a glass softens on reaching its softening point, even before the bond" {
  expect judge(sample("A", 30), demands_of([499, 100, 0], bond: 1)) is :passed(_)
  expect judge(sample("A", 30), demands_of([500, 100, 0], bond: 1)) == :softens
}

test "a glass that softens fails, whether or not its curve reaches that far" {
  expect judge(sample("A", 30, softens_at: 120), demands_of([150, 0])) == :softens
  expect judge(sample("A", 30, softens_at: 160), demands_of([150, 0])) == :unmeasured(none)
}

test "a glass on the edge of the limits passes, and one beyond it fails" {
  tight = Limits { min_density: 2.5, max_density: 2.5, min_stiffness: 70, max_stiffness: 70 }
  demands = Demands { ..demands_of([100, 0]), limits: tight }
  glass = sample("A", 30)
  expect judge(glass, demands) is :passed(_)
  expect judge(Glass { ..glass, density: 2.49 }, demands) is :rejected(_)
  expect judge(Glass { ..glass, density: 2.51 }, demands) is :rejected(_)
  expect judge(Glass { ..glass, stiffness: 69 }, demands) is :rejected(_)
  expect judge(Glass { ..glass, stiffness: 71 }, demands) is :rejected(_)
}

test "an untested glass stays untested outside the limits" {
  demands = Demands { ..demands_of([101, 0]), limits: Limits { max_density: 2.1 } }
  expect judge(sample("A", 30), demands) == :unmeasured(none)
}

test "the lists are ranked by the size of the mismatch, and ties keep their order" {
  glasses = [
    sample("Soft", 30, softens_at: 90),
    sample("Far", 10),
    sample("Over", 33),
    sample("Under", 27),
    Glass { ..sample("Short", 30), curve: every_ten_degrees(0, [0, 30]) },
    sample("Near", 40),
    sample("Best", 31),
  ]
  findings = screen(glasses, demands_of([100, 0]))
  expect Outcome.all.map(
    outcome => listed_under(findings, outcome).map(it => it.glass.name).join(" ")
  ) == ["Best Over Under", "Near Far Soft", "Short"]
}

fn cut_short(glass: Glass, readings: Size) -> Glass {
  Glass { ..glass, curve: Curve.of(glass.curve.readings[..readings]) else panic("two are left") }
}

test "the untested go by what's known of their mismatch, and ties keep their order" {
  glasses = [
    cut_short(sample("Unknown", 30), 3),
    cut_short(sample("Far", 10), 9),
    cut_short(sample("Over", 33), 9),
    cut_short(sample("Blank", 30), 2),
    cut_short(sample("Under", 27), 9),
    cut_short(sample("Level", 30), 9),
  ]
  untested = listed_under(screen(glasses, demands_of([50, 100, 0])), :untested)
  expect untested.map(it => it.glass.name).join(" ") == "Level Over Under Far Unknown Blank"
  expect untested[3].verdict.at_least() == Peak { mismatch: -100.0, celsius: 0 }
}

test "with no glasses there are no findings" { expect screen([], demands_of([100, 0])).is_empty() }
