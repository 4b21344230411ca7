// A simulated detector of 512 channels at 30 eV each, for the tests of other modules.
import math { tau }
import ../references { Reference, References }
import ../spectrum { Spectrum }
import ./counting { noiseless }

pub const channels = 512

// Each element's two strongest lines, in keV, and the first one's share of the counts.
// Lead's first line is only a third of a channel from arsenic's.
pub table Element | first: F64 | second: F64 | share: F64 {
  iron            | 6.40       | 7.06        | 0.88
  copper          | 8.05       | 8.90        | 0.88
  mercury         | 9.99       | 11.82       | 0.55
  arsenic         | 10.54      | 11.73       | 0.87
  lead            | 10.55      | 12.61       | 0.55
}

fn line(channel: Int, energy: F64) -> F64 {
  width = 2.5
  (-((F64(channel) - energy / 0.03) / width).powi(2) / 2.0).exp() / (width * tau.sqrt())
}

// Returns the mean count in each channel. `paint` has each element's total counts, and
// `background` is about the height of the tube's hill.
pub fn means(paint: List<(Element, F64)>, background: F64 = 0.0) -> List<F64> {
  List.filled_by(channels, channel => {
    x = F64(channel) / F64(channels)
    background * 14.0 * x * (1.0 - x) * (-4.0 * x).exp()
      + math.sum_of(paint, ((element, total)) => {
        total * element.share * line(channel, element.first)
          + total * (1.0 - element.share) * line(channel, element.second)
      })
  })
}

pub fn references_for(elements: [Element]) -> References {
  var references = References()
  for element in elements {
    references.add(Reference { name: element.name, spectrum: noiseless(means([(element, 1e9)])) })
  }

  references
}

// The references are named E0, E1 and so on.
pub fn references_of(spectra: [Spectrum]) -> References {
  var references = References()
  for i, spectrum in spectra { references.add(Reference { name: "E{i}", spectrum }) }
  references
}
