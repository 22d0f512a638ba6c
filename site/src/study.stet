// A study is everything that the researcher has chosen.
import json { Json }
import ./catalog/partners { Partner }
import ./partner_choice { PartnerChoice }
import ./rules/curve { Curve, Ppm }
import ./rules/finalists { Pins }
import ./rules/limits { Limits }
import ./rules/process { Process }
import ./rules/screening { Demands }

pub const max_tolerance = 20_000

const one_ppm: Ppm = 1.0

// The largest mismatch that's accepted, in ppm.
pub type Tolerance = Int where 1 <= it <= max_tolerance

pub data Study {
  partner: PartnerChoice,
  process: Process,
  tolerance: Tolerance?,
  limits: Limits = Limits {},
  pins: Pins = Pins(),
}

pub Study is Json {
  is_saved = true
  version = 2

  fn upgrade(take old: StudyV1) -> Study {
    StudyV1 { partner, process, tolerance, limits, pins } = take old
    Study { partner: :catalog(partner), process, tolerance, limits, pins }
  }
}

// A study as it was saved when every partner was the catalog's.
data StudyV1 {
  partner: Partner,
  process: Process,
  tolerance: Tolerance?,
  limits: Limits = Limits {},
  pins: Pins = Pins(),
}

pub StudyV1 is Json

pub fn Study.demands(self, partner: Curve) -> Demands {
  claim result.partner == partner and result.process == @process and result.limits == @limits
  claim if @tolerance is some(ppm) {
    result.tolerance is some(limit) and limit == ppm * one_ppm
  } else {
    result.tolerance is none
  }

  Demands {
    partner,
    process: @process,
    tolerance: @tolerance.map(ppm => Ppm.units(ppm * 10)),
    limits: @limits,
  }
}
