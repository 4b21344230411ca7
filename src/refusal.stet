// The reasons that the server refuses a line, and how it words them.
import ./drift { max_percent }
import ./grid { max_extent }
import ./reading { max_dwell, max_tare, min_dwell }
import ./spectrum { max_channels, min_channels }
import ./stretch { max_cut }

pub type Refusal =
  | bad_command
  | bad_drift
  | bad_dwell
  | bad_grid
  | bad_name
  | bad_spectrum
  | bad_spot
  | bad_tare
  | duplicate_name
  | empty_reference
  | indistinct_references(names: List<Text>)
  | no_references
  | no_scan
  | out_of_order(passed: Int)
  | outside_grid(last: Int)
  | scan_open
  | too_many_references(limit: Int)
  | unknown_name
  | wrong_channels(expected: Int)

// A code for programs, followed by an explanation for people.
pub fn Refusal.message(self) -> Text {
  match self {
    :bad_command => "bad_command: that isn't a command"
    :bad_drift =>
      "bad_drift: expected 0 to {max_percent} percent, then maybe 0 to {max_cut} channels"
    :bad_dwell => "bad_dwell: expected {min_dwell.to_fixed(6)} to {max_dwell} seconds"
    :bad_grid => "bad_grid: expected 1 to {max_extent} columns and rows, then left or right"
    :bad_name => "bad_name: a name is one short word of printable UTF-8"
    :bad_spectrum => "bad_spectrum: expected {min_channels} to {max_channels} whole 32-bit counts"
    :bad_spot => "bad_spot: expected a spot number, a time and the counts"
    :bad_tare => "bad_tare: expected a name, then 0 to {max_tare} counts a second"
    :duplicate_name => "duplicate_name: there is already a reference with that name"
    :empty_reference => "empty_reference: every count is zero"
    :indistinct_references(names) => {
      "indistinct_references: too like the other references or the background: {names.join(" ")}"
    }
    :no_references => "no_references: send a reference before the scan"
    :no_scan => "no_scan: no scan is open"
    :out_of_order(passed) => "out_of_order: the probe has passed spot {passed}"
    :outside_grid(last) => "outside_grid: the spots are numbered 0 to {last}"
    :scan_open => "scan_open: end this scan first"
    :too_many_references(limit) => "too_many_references: the limit is {limit}"
    :unknown_name => "unknown_name: there is no reference with that name"
    :wrong_channels(expected) => "wrong_channels: the references have {expected} channels"
  }
}
