// The reference spectra that a conservator has supplied, one for each element of interest.
import ./refusal { Refusal }
import ./spectrum { Spectrum }

pub const max_references = 64

pub data Reference { name: Text, spectrum: Spectrum }

pub type References { pub readonly all: List<Reference> = [] }
  claim @all.size <= max_references
  claim every reference in @all { reference.spectrum.size == @all[0].spectrum.size }

pub fn References.new() -> References { References {} }

pub fn References.add(edit self, take reference: Reference) {
  if @all.size == max_references { fail Refusal.too_many_references(max_references) }
  if @all.any(other => other.name == reference.name) { fail Refusal.duplicate_name }
  if reference.spectrum.all(count => count == 0) { fail Refusal.empty_reference }
  if @all.first() is some(first) and first.spectrum.size != reference.spectrum.size {
    fail Refusal.wrong_channels(first.spectrum.size)
  }

  @all.push(reference)
}
