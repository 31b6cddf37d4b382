// How the machine rounds a pointer's bounds.
//
// A pointer holds its range as a whole number of granules. The granule is 1 byte, or a larger power
// of two that the pointer's exponent picks. The machine takes the smallest granule for which the
// count fits in the mantissa, and rounds both ends of the range outward to that granule.

part proofs/bounds, proofs/exactness, proofs/worst_case

pub const address_bits = 48
pub const address_space = 1 << address_bits

pub type Offset = Int where 0 <= it <= address_space
pub type Start = Int where 0 <= it <= 2 * address_space  // A record's address, plus an Offset.
pub type Length = Int where 1 <= it <= address_space
pub type Alignment = Int where 1 <= it <= address_space and it.is_power_of_two()

// With a single bit, no granule could cover two bytes on either side of a large power of two.
pub type Mantissa = Int where 2 <= it <= address_bits

// Each of these divides `address_bits`, so the largest granule is the whole address space.
pub type Step = Int where 1 <= it <= 4

pub data Encoding {
  mantissa: Mantissa,  // A range has fewer than 2^mantissa granules.
  step: Step = 1,      // Each granule is 2^step times the one before.
}

// The machine, for claims. It tries each exponent in turn, beginning with `from`.
pub spec fn Encoding.exponent(self, address: Int, size: Int, from: Int) -> Int {
  claim 0 <= result <= address_bits
  decreases address_bits - from

  if not 0 <= from < address_bits { return address_bits }
  if granule_count(address, size, 1 << from) < 1 << @mantissa { return from }
  @exponent(address, size, from + @step)
}

pub spec fn granule_count(address: Int, size: Int, granule: Int) -> Int {
  if granule < 1 { 0 } else { (address + size - 1) / granule - address / granule + 1 }
}

pub spec fn Encoding.granule(self, address: Int, size: Int) -> Int {
  1 << @exponent(address, size, 0)
}

// The first address that a pointer to these bytes may use.
pub spec fn Encoding.base(self, address: Int, size: Int) -> Int {
  address - address % (1 << @exponent(address, size, 0))
}

// The address after the last that it may use.
pub spec fn Encoding.top(self, address: Int, size: Int) -> Int {
  granule = 1 << @exponent(address, size, 0)
  last = address + size - 1
  last - last % granule + granule
}

// Whether a pointer to a field reaches just that field, at every address that its record may have.
pub spec fn Encoding.is_exact(self, offset: Int, size: Int, align: Alignment) -> Bool {
  opaque

  every record: Offset {
    if record % align == 0 {
      @base(record + offset, size) == record + offset
        and @top(record + offset, size) == record + offset + size
    }
  }
}

// Whether a pointer to these bytes reaches all of them, and no more than `reach` says.
pub spec fn Encoding.stays_within(self, address: Int, size: Int, reach: Reach) -> Bool {
  address - reach.before <= @base(address, size) <= address
    and address + size <= @top(address, size) <= address + size + reach.after
}

// Whether each of `reach`'s margins is needed, at some address that the record may have.
pub spec fn Encoding.needs_all(
  self,
  offset: Int,
  size: Int,
  align: Alignment,
  reach: Reach,
) -> Bool {
  opaque

  starts = any record: Offset {
    record % align == 0 and @base(record + offset, size) == record + offset - reach.before
  }

  ends = any record: Offset {
    record % align == 0 and @top(record + offset, size) == record + offset + size + reach.after
  }

  starts and ends
}

// How far a pointer to a field can reach outside it, at worst.
pub data Reach { granule: Alignment, before: Offset, after: Offset }

pub fn Reach.is_exact(self) -> Bool { @before == 0 and @after == 0 }

// Returns the reach of `size` bytes at `offset` in a record that may be at any multiple of `align`.
// Some address gives each margin, though one address may not give both.
pub fn Encoding.reach(self, offset: Offset, size: Length, align: Alignment) -> Reach {
  claim every record: Start {
    if record % align == 0 { @stays_within(record + offset, size, result) }
  }

  claim @needs_all(offset, size, align, result)
  claim result.is_exact() == @is_exact(offset, size, align)
  claim if align == address_space { result.granule == @granule(offset, size) }

  for exponent in 0..address_bits by @step {
    invariant are_too_fine(self, offset, size, align, exponent)

    reach = reach_with(1 << exponent, offset, size, align)
    if (reach.before + size - 1) >> exponent < (1 << @mantissa) - 1 {
      proof covers_every_address(self, offset, size, align, exponent)
      proof is_needed(self, offset, size, align, exponent)
      return reach
    }

    proof next_is_too_fine(self, offset, size, align, exponent)
  }

  proof covers_every_address(self, offset, size, align, address_bits)
  proof is_needed(self, offset, size, align, address_bits)
  reach_with(address_space, offset, size, align)
}

// Returns the granule of `size` bytes at an address that's known exactly.
pub fn Encoding.granule_at(self, address: Offset, size: Length) -> Alignment {
  @reach(address, size, address_space).granule
}

// The record's alignment fixes the low bits of an address, and the rest may be anything. The worst
// start has all of those others set, and the worst last byte has them all clear.
fn reach_with(granule: Alignment, offset: Offset, size: Length, align: Alignment) -> Reach {
  fixed = min(granule, align)
  Reach {
    granule,
    before: granule - fixed + (offset & (fixed - 1)),
    after: granule - 1 - ((offset + size - 1) & (fixed - 1)),
  }
}
