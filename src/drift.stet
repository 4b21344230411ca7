// How far the detector's gain may drift. A spot's gain is how far its spectrum is stretched against
// the references.
import ./stretch { Cut }

pub const max_percent = 2.0

pub type Percent = F64 where 0.0 <= it <= max_percent

pub data Drift { percent: Percent = 0.0, cut: Cut = 0 }

pub fn Drift.is_followed(self) -> Bool { @percent > 0.0 }

pub fn Drift.nearest_allowed(self, gain: F64) -> F64 {
  require not gain.is_nan()
  claim @allows(result)

  gain.clamp(1.0 - @percent / 100.0, 1.0 + @percent / 100.0)
}

pub spec fn Drift.allows(self, gain: F64) -> Bool {
  1.0 - @percent / 100.0 <= gain <= 1.0 + @percent / 100.0
}
