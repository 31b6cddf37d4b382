// Why `Encoding.reach` holds at every address. If a granule is large enough at the worst address,
// the machine never picks a larger one, and a smaller one can't round any further.
part of bounds

type Exponent = Int where 0 <= it <= address_bits
type Address = Int where 0 <= it <= 4 * address_space

proof fn covers_every_address(
  encoding: Encoding,
  offset: Offset,
  size: Length,
  align: Alignment,
  exponent: Exponent,
) {
  spec reach = reach_with(1 << exponent, offset, size, align)

  require exponent % encoding.step == 0
  require exponent == address_bits
    or (reach.before + size - 1) >> exponent < (1 << encoding.mantissa) - 1

  claim every record: Start {
    if record % align == 0 { encoding.stays_within(record + offset, size, reach) }
  } by {
    covers_one_address(encoding, record, offset, size, align, exponent)
  }
}

proof fn covers_one_address(
  encoding: Encoding,
  record: Start,
  offset: Offset,
  size: Length,
  align: Alignment,
  exponent: Exponent,
) {
  spec reach = reach_with(1 << exponent, offset, size, align)

  require record % align == 0, exponent % encoding.step == 0
  require exponent == address_bits
    or (reach.before + size - 1) >> exponent < (1 << encoding.mantissa) - 1

  claim encoding.stays_within(record + offset, size, reach)

  address = record + offset
  low_bits_are_fixed(record, offset, align, 1 << exponent)
  low_bits_are_fixed(record, offset + size - 1, align, 1 << exponent)
  count_is_bounded(address, size, reach.before, exponent)
  stops_in_time(encoding, address, size, 0, exponent)

  // The machine's granule is no larger, so neither end is rounded any further.
  finer_rounds_less(address, encoding.exponent(address, size, 0), exponent)
  finer_rounds_less(address + size - 1, encoding.exponent(address, size, 0), exponent)
}

proof fn low_bits_are_fixed(record: Start, offset: Address, align: Alignment, granule: Alignment) {
  spec fixed = min(granule, align)

  require record % align == 0

  claim offset & (fixed - 1)
    <= (record + offset) % granule
    <= granule - fixed + (offset & (fixed - 1))

  prove record & (align - 1) == 0
  prove offset & (fixed - 1)
    <= (record + offset) & (granule - 1)
    <= granule - fixed + (offset & (fixed - 1)) by bits
}

proof fn count_is_bounded(address: Address, size: Length, before: Offset, exponent: Exponent) {
  require address % (1 << exponent) <= before
  claim granule_count(address, size, 1 << exponent) <= ((before + size - 1) >> exponent) + 1
}

proof fn stops_in_time(
  encoding: Encoding,
  address: Int,
  size: Int,
  from: Exponent,
  enough: Exponent,
) {
  require from <= enough, from % encoding.step == 0, enough % encoding.step == 0
  require enough == address_bits
    or granule_count(address, size, 1 << enough) < 1 << encoding.mantissa
  claim encoding.exponent(address, size, from) <= enough
  decreases enough - from

  if from < enough {
    stops_in_time(encoding, address, size, from + encoding.step, enough)
  }
}

proof fn finer_rounds_less(address: Address, fine: Exponent, coarse: Exponent) {
  require fine <= coarse
  claim 0 <= address % (1 << coarse) - address % (1 << fine) <= (1 << coarse) - (1 << fine)
}
