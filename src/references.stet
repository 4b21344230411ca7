// The reference spectra that a conservator has supplied, one for each element of interest.
import ./reading { Tare }
import ./refusal { Refusal }
import ./spectrum { Spectrum }

pub const max_references = 64

pub data Reference { name: Text, spectrum: Spectrum, tare: Tare = 0.0 }

pub type References { pub readonly all: List<Reference> = [] }
  claim @all.size <= max_references
  claim every reference in @all { reference.spectrum.size == @all[0].spectrum.size }
  claim every i, reference in @all {
    every j in 0..i { @all[j].name != reference.name }
  }

pub fn References.new() -> References { References {} }

pub fn References.add(edit self, take reference: Reference) {
  claim succeeds == (old self).accepts(old reference)
  claim if succeeds { @adds(old self, old reference) } else { identical(self, old self) }

  if @all.size == max_references { fail Refusal.too_many_references(max_references) }
  if @all.any(other => other.name == reference.name) { fail Refusal.duplicate_name }
  if reference.spectrum.all(count => count == 0) { fail Refusal.empty_reference }
  if @all.first() is some(first) and first.spectrum.size != reference.spectrum.size {
    fail Refusal.wrong_channels(first.spectrum.size)
  }

  @all.push(reference)
}

pub spec fn References.accepts(self, reference: Reference) -> Bool {
  @all.size < 64 and reference.spectrum.any(count => count > 0) and every other in @all {
    other.name != reference.name and other.spectrum.size == reference.spectrum.size
  }
}

// Whether these are the earlier references, in their order, and then just this one.
pub spec fn References.adds(self, earlier: References, reference: Reference) -> Bool {
  @all.size == earlier.all.size + 1
    and identical(@all[earlier.all.size], reference)
    and every i, other in earlier.all { identical(@all[i], other) }
}

pub fn References.set_tare(edit self, name: [u8], tare: Tare) {
  claim succeeds == (old self).has(name)
  claim if succeeds { @sets_tare(old self, name, tare) } else { identical(self, old self) }

  i = @all.find_where(reference => reference.name.bytes == name) else fail Refusal.unknown_name
  @all[i].tare = tare
}

pub spec fn References.has(self, name: [u8]) -> Bool {
  any reference in @all { reference.name.bytes == name }
}

// Whether these are the earlier references, except that the one with this name has this tare.
pub spec fn References.sets_tare(self, earlier: References, name: [u8], tare: Tare) -> Bool {
  @all.size == earlier.all.size and every i, other in earlier.all {
    identical(@all[i], if other.name.bytes == name { Reference { ..other, tare } } else { other })
  }
}
