// Parses the lines that a client sends. Every number's range is checked here.
import ./drift { Drift, Percent }
import ./grid { Extent, Grid, Side }
import ./reading { Dwell, Tare }
import ./references { Reference }
import ./refusal { Refusal }
import ./scan { Spot }
import ./spectrum { Spectrum, max_channels }
import ./stretch { Cut }

const max_name_size = 64

// A count has up to ten digits and a space. The rest is room for the words before the counts.
pub const max_line_size = 11 * max_channels + 256

pub type Command =
  | reference(Reference)
  | tare(name: List<u8>, rate: Tare)
  | drift(Drift)
  | scan(Grid)
  | spot(Spot)
  | end
  | blank

pub fn parse(line: [u8]) -> Command {
  words = line.words().list()
  match words {
    ["reference", name, ..] => :reference(parse_reference(name, words[2..]))
    ["tare", name, rate] => :tare(name, parse_tare(rate) else fail Refusal.bad_tare)
    ["tare", ..] => fail Refusal.bad_tare
    ["drift", ..] => :drift(parse_drift(words[1..]) else fail Refusal.bad_drift)
    ["scan", ..] => :scan(parse_grid(words[1..]) else fail Refusal.bad_grid)
    ["spot", ..] => :spot(parse_spot(words[1..]))
    ["end"] => :end
    [] => :blank
    else => fail Refusal.bad_command
  }
}

// Whether a line is meant as a spot, even if it doesn't parse.
pub fn is_spot(line: [u8]) -> Bool { line.words().first() is some("spot") }

fn parse_reference(name_word: [u8], counts: [[u8]]) -> Reference {
  name = name_word.utf8() else fail Refusal.bad_name
  if name.size > max_name_size or name.char_list().any(c => c.is_unsafe_to_print()) {
    fail Refusal.bad_name
  }

  Reference { name, spectrum: parse_spectrum(counts) else fail Refusal.bad_spectrum }
}

fn parse_tare(word: [u8]) -> Tare? { Tare.of(try word.to_float()) }

fn parse_drift(words: [[u8]]) -> Drift? {
  cut = match words {
    [_] => 0
    [_, word] => try word.to_int()
    else => return none
  }

  Drift { percent: try Percent.of(try words[0].to_float()), cut: try Cut.of(cut) }
}

fn parse_grid(words: [[u8]]) -> Grid? {
  [columns, rows, start] = words else return none
  Grid {
    columns: try Extent.of(try columns.to_int()),
    rows: try Extent.of(try rows.to_int()),
    start: try Side.from_name(try start.utf8()),
  }
}

fn parse_spot(words: [[u8]]) -> Spot {
  [number, dwell, ..] = words else fail Refusal.bad_spot
  Spot {
    number: number.to_int() else fail Refusal.bad_spot,
    dwell: parse_dwell(dwell) else fail Refusal.bad_dwell,
    spectrum: parse_spectrum(words[2..]) else fail Refusal.bad_spectrum,
  }
}

fn parse_dwell(word: [u8]) -> Dwell? { Dwell.of(try word.to_float()) }

fn parse_spectrum(words: [[u8]]) -> Spectrum? {
  var counts = List<u32>()
  for word in words { counts.push(try u32.of(try word.parse_digits(10))) }
  Spectrum.of(counts)
}
