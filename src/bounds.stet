// How the machine rounds a pointer's bounds.
//
// A pointer holds its range as a whole number of granules. The granule is 1 byte, or a larger power
// of two that the pointer's exponent picks. The machine takes the smallest granule for which the
// count fits in the mantissa, and rounds both ends of the range outward to that granule.

pub const address_bits = 48
pub const address_space = 1 << address_bits

pub type Offset = Int where 0 <= it <= address_space
pub type Length = Int where 1 <= it <= address_space
pub type Alignment = Int where 1 <= it <= address_space and it.is_power_of_two()

// With a single bit, no granule could cover two bytes on either side of a large power of two.
pub type Mantissa = Int where 2 <= it <= address_bits

// Each of these divides `address_bits`, so the largest granule is the whole address space.
pub type Step = Int where 1 <= it <= 4

pub data Encoding {
  mantissa: Mantissa,  // A range has fewer than 2^mantissa granules.
  step: Step = 1,      // Each granule is 2^step times the one before.
}

// How far a pointer to a field can reach outside it, at worst.
pub data Reach { granule: Alignment, before: Offset, after: Offset }

pub fn Reach.is_exact(self) -> Bool { @before == 0 and @after == 0 }

// Returns the reach of `size` bytes at `offset` in a record that may be at any multiple of `align`.
// Some address gives each margin, though one address may not give both.
pub fn Encoding.reach(self, offset: Offset, size: Length, align: Alignment) -> Reach {
  for exponent in 0..address_bits by @step {
    reach = reach_with(1 << exponent, offset, size, align)
    if (reach.before + size - 1) >> exponent < (1 << @mantissa) - 1 { return reach }
  }

  reach_with(address_space, offset, size, align)
}

// Returns the granule of `size` bytes at an address that's known exactly.
pub fn Encoding.granule_at(self, address: Offset, size: Length) -> Alignment {
  @reach(address, size, address_space).granule
}

// The record's alignment fixes the low bits of an address, and the rest may be anything. The worst
// start has all of those others set, and the worst last byte has them all clear.
fn reach_with(granule: Alignment, offset: Offset, size: Length, align: Alignment) -> Reach {
  fixed = min(granule, align)
  Reach {
    granule,
    before: granule - fixed + (offset & (fixed - 1)),
    after: granule - 1 - ((offset + size - 1) & (fixed - 1)),
  }
}
