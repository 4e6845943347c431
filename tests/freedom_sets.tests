// The sets of freedoms that tests draw. Each is a subset of one of the lists here, and a pinned
// seed relies on their order.

import random { Rng }
import symmetry { Freedom }

pub const real_without_basis: List<Freedom> = [
  :sign,
  :order,
  :scale,
  :length,
  :rotation,
  :reflection,
]

pub const real_freedoms: List<Freedom> = real_without_basis + [:basis]

pub const complex_freedoms: List<Freedom> = [
  :sign,
  :order,
  :scale,
  :length,
  :basis,
  :phase,
  :conjugation,
]

// Those that go with `:translation`.
pub const shape_freedoms: List<Freedom> = [:order, :scale, :rotation, :reflection]

// A generated subset of the real or the complex freedoms, and one of the shapes'.
pub type FreedomBits = Int where 0 <= it < 128
pub type ShapeBits = Int where 0 <= it < 16

// The lowest bit stands for the first freedom.
pub fn subset(freedoms: [Freedom], bits: Int) -> List<Freedom> {
  require 0 <= bits < subset_count(freedoms)

  positions = List<Int>.filled_by(freedoms.size, at => at)
  positions.filter(at => ((bits >> at) & 1) == 1).map(at => freedoms[at])
}

pub fn subset_count(freedoms: [Freedom]) -> Size { 1 << freedoms.size }

pub fn all_subsets(freedoms: [Freedom]) -> List<List<Freedom>> {
  List.filled_by(subset_count(freedoms), bits => subset(freedoms, bits))
}

// It takes nothing from the seed's random numbers.
pub fn subset_for_seed(freedoms: [Freedom], seed: Int) -> List<Freedom> {
  subset(freedoms, seed % subset_count(freedoms))
}

// Each freedom is in it half of the time.
pub fn random_subset(edit rng: Rng, freedoms: [Freedom]) -> List<Freedom> {
  subset(freedoms, rng.below(subset_count(freedoms)))
}

// Each freedom is in it a quarter of the time.
pub fn small_subset(edit rng: Rng, freedoms: [Freedom]) -> List<Freedom> {
  in_both(random_subset(edit rng, freedoms), random_subset(edit rng, freedoms))
}

pub fn in_both(first: [Freedom], second: [Freedom]) -> List<Freedom> {
  first.filter(freedom => second.has(freedom))
}
