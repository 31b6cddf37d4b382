// When a field is exact. Take the granule that its size has at address 0. At a multiple of that,
// the machine does just as it does at 0, and anywhere else it has to round the start.
part of bounds

pub proof fn exact_just_when_aligned(
  encoding: Encoding,
  offset: Offset,
  size: Length,
  align: Alignment,
) {
  spec granule = encoding.granule(0, size)

  claim encoding.is_exact(offset, size, align)
    == (offset % granule == 0 and size % granule == 0 and granule <= align)
  claim if offset % granule == 0 { encoding.granule(offset, size) == granule }

  is_like_zero(encoding, offset, size, 0)
  if encoding.is_exact(offset, size, align) {
    is_like_zero(encoding, offset + align, size, 0)
    prove encoding.base(0 + offset, size) == offset
      and encoding.top(0 + offset, size) == offset + size
    prove offset % granule == 0 and (offset + align) % granule == 0
    prove (offset + size - 1) % granule == granule - 1
  }

  if offset % granule == 0 and size % granule == 0 and granule <= align {
    prove every record: Offset {
      if record % align == 0 {
        encoding.base(record + offset, size) == record + offset
          and encoding.top(record + offset, size) == record + offset + size
      }
    } by {
      prove (record + offset) % granule == 0
      prove (record + offset + size - 1) % granule == granule - 1
      is_like_zero(encoding, record + offset, size, 0)
    }
  }
}

proof fn is_like_zero(encoding: Encoding, address: Address, size: Length, from: Exponent) {
  spec here = encoding.exponent(address, size, from)
  spec at_zero = encoding.exponent(0, size, from)

  require from % encoding.step == 0

  claim from <= here and from <= at_zero
  claim if address % (1 << here) == 0 or address % (1 << at_zero) == 0 { here == at_zero }

  decreases address_bits - from

  if from < address_bits {
    is_like_zero(encoding, address, size, from + encoding.step)
    finer_rounds_less(address, from, here)
    if address % (1 << from) == 0 {
      prove granule_count(address, size, 1 << from) == granule_count(0, size, 1 << from)
    }
  }
}
