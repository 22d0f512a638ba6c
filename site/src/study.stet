// A study is everything that the researcher has chosen.
import json { Json }
import ./catalog/partners { Partner }
import ./rules/curve { Ppm }
import ./rules/finalists { Pins }
import ./rules/limits { Limits }
import ./rules/process { Process }
import ./rules/screening { Demands }

pub const max_tolerance = 20_000

const one_ppm: Ppm = 1.0

// The largest mismatch that's accepted, in ppm.
pub type Tolerance = Int where 1 <= it <= max_tolerance

pub data Study {
  partner: Partner,
  process: Process,
  tolerance: Tolerance?,
  limits: Limits = Limits {},
  pins: Pins = Pins(),
}

pub Study is Json

pub fn Study.demands(self) -> Demands {
  claim result.partner == @partner.curve()
    and result.process == @process
    and result.limits == @limits
  claim if @tolerance is some(ppm) {
    result.tolerance is some(limit) and limit == ppm * one_ppm
  } else {
    result.tolerance is none
  }

  Demands {
    partner: @partner.curve(),
    process: @process,
    tolerance: @tolerance.map(ppm => Ppm.units(ppm * 10)),
    limits: @limits,
  }
}
