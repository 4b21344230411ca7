// A simulated detector of 2,048 channels over 40 keV whose gain drifts, and a fresco's elements.
import math { tau }
import ../references { Reference, References }
import ./counting { noiseless }
import ./tube { hump }

const channels = 2048
const channels_per_kev = 51.2

pub type Pigment = sulfur | calcium | iron | cobalt | gold | mercury | arsenic | lead | zinc

pub const bright: List<(Pigment, F64)> = [(:calcium, 2e4), (:iron, 2e4), (:lead, 5e4)]

// Each line's energy in keV, and its share of the counts.
fn Pigment.lines(self) -> List<(F64, F64)> {
  match self {
    :sulfur => [(2.31, 1.0)]
    :calcium => [(3.69, 0.88), (4.01, 0.12)]
    :iron => [(6.40, 0.88), (7.06, 0.12)]
    :cobalt => [(6.93, 0.88), (7.65, 0.12)]
    :gold => [(9.71, 0.52), (11.44, 0.42), (13.38, 0.06)]
    :mercury => [(9.99, 0.52), (11.82, 0.42), (13.83, 0.06)]
    :arsenic => [(10.54, 0.87), (11.73, 0.13)]
    :lead => [(9.18, 0.03), (10.55, 0.52), (12.61, 0.4), (14.76, 0.05)]
    :zinc => [(8.64, 0.88), (9.57, 0.12)]
  }
}

// Returns the mean count in each channel. The tube's hump reaches `background` counts a channel.
pub fn painted(paint: [(Pigment, F64)], gain: F64, background: F64 = 20.0) -> List<F64> {
  under = hump(1.0)
  top = under.max() else panic("a spectrum has channels")
  var means = under.map(height => background * height / top)
  width = 3.4 * gain
  for (pigment, counts) in paint {
    for (energy, share) in pigment.lines() {
      for channel in 0..channels {
        miss = (F64(channel) + 0.5 - energy * channels_per_kev * gain) / width
        means[channel] += counts * share * (-miss * miss / 2.0).exp() / (width * tau.sqrt())
      }
    }
  }

  means
}

// Clean references for all but zinc, in Pigment's order.
pub fn palette(cut: Size = 0) -> References {
  var references = References()
  for pigment in Pigment.all.filter(pigment => pigment is not :zinc) {
    means = painted([(pigment, 1e9)], gain: 1.0, background: 0.0)
    references.add(Reference { name: pigment.name, spectrum: noiseless(means[cut..]) })
  }

  references
}
