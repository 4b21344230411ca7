// What a simulated probe can be pointed at: the elements, and the tube's scatter.

// A peak's energy and its width at half height, in keV, and its share of the counts. One with no
// width of its own has the detector's.
pub data Line { energy: F64, share: F64, width: F64? = none }

// Some tests seed their noise with a sample's position, so add new ones at the end.
pub type Sample =
  | calcium
  | iron
  | lead
  | barium
  | wide_scatter
  | both_scatters
  | sulfur
  | potassium
  | cobalt
  | copper
  | strontium
  | tin
  | gold
  | mercury
  | arsenic
  | zinc

// Between them, these have narrow, crowded and wide peaks, from low energies to high ones.
pub const assorted: List<Sample> = copy Sample.all[..12]

pub fn Sample.lines(self) -> List<Line> {
  match self {
    :calcium => narrow([(3.69, 0.88), (4.01, 0.12)])
    :iron => narrow([(6.40, 0.88), (7.06, 0.12)])
    :lead => narrow([(9.18, 0.03), (10.55, 0.52), (12.61, 0.4), (14.76, 0.05)])
    :barium =>
      narrow([(3.95, 0.03), (4.47, 0.45), (4.83, 0.35), (5.16, 0.1), (5.53, 0.05), (5.8, 0.02)])
    :wide_scatter => [Line { energy: 19.0, share: 1.0, width: 1.5 }]
    :both_scatters => [
      Line { energy: 19.0, share: 0.7, width: 1.2 },
      Line { energy: 20.2, share: 0.3 },
    ]
    :sulfur => narrow([(2.31, 1.0)])
    :potassium => narrow([(3.31, 0.88), (3.59, 0.12)])
    :cobalt => narrow([(6.93, 0.88), (7.65, 0.12)])
    :copper => narrow([(8.05, 0.88), (8.9, 0.12)])
    :strontium => narrow([(14.16, 0.88), (15.84, 0.12)])
    :tin => narrow([(25.2, 0.88), (28.5, 0.12)])
    :gold => narrow([(9.71, 0.52), (11.44, 0.42), (13.38, 0.06)])
    :mercury => narrow([(9.99, 0.52), (11.82, 0.42), (13.83, 0.06)])
    :arsenic => narrow([(10.54, 0.87), (11.73, 0.13)])
    :zinc => narrow([(8.64, 0.88), (9.57, 0.12)])
  }
}

fn narrow(lines: [(F64, F64)]) -> List<Line> {
  lines.map(((energy, share)) => Line { energy, share })
}
