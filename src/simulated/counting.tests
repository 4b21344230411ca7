// Turns the mean count in each channel into the whole counts that a detector would report.
import random { Rng }
import ../spectrum { Spectrum }

pub fn noiseless(means: [F64]) -> Spectrum { means.map(mean => to_count(mean)) }

pub fn noisy(edit rng: Rng, means: [F64]) -> Spectrum { means.map(mean => poisson(edit rng, mean)) }

pub fn noisy_or_not(edit rng: Rng, means: [F64]) -> Spectrum {
  if rng.chance(0.7) { noisy(edit rng, means) } else { noiseless(means) }
}

fn to_count(x: F64) -> u32 { u32(x.round().to_int() else panic("a count isn't finite")) }

fn poisson(edit rng: Rng, mean: F64) -> u32 {
  if mean > 100.0 { return to_count(mean + mean.sqrt() * rng.normal()) }

  threshold = (-mean).exp()
  var count: u32 = 0, product = rng.float()
  while product > threshold {
    count += 1
    product *= rng.float()
  }

  count
}
