// Parses the lines that a client sends. Every number's range is checked here.
import ./references { Reference }
import ./refusal { Refusal }
import ./spectrum { Spectrum, max_channels }

const max_name_size = 64

// A count has up to ten digits and a space. The rest is room for the words before the counts.
pub const max_line_size = 11 * max_channels + 256

pub type Command = reference(Reference)

pub fn parse(line: [u8]) -> Command {
  words = line.words().list()
  match words {
    ["reference", name, ..] => :reference(parse_reference(name, words[2..]))
    else => fail Refusal.bad_command
  }
}

fn parse_reference(name_word: [u8], counts: [[u8]]) -> Reference {
  name = name_word.utf8() else fail Refusal.bad_name
  if name.size > max_name_size or name.char_list().any(c => c.is_unsafe_to_print()) {
    fail Refusal.bad_name
  }

  Reference { name, spectrum: parse_spectrum(counts) else fail Refusal.bad_spectrum }
}

fn parse_spectrum(words: [[u8]]) -> Spectrum? {
  var counts = List<u32>()
  for word in words { counts.push(try u32.of(try word.parse_digits(10))) }
  Spectrum.of(counts)
}
