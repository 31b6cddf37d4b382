// Why `Encoding.reach` doesn't overstate. Take the address whose free bits put the field's start
// latest in its granule. It's the worst for each smaller granule too, so the machine can't use any
// of those. The same goes for the address that puts the field's last byte earliest.
part of bounds

spec fn is_too_fine(
  encoding: Encoding,
  offset: Offset,
  size: Length,
  align: Alignment,
  exponent: Exponent,
) -> Bool {
  (reach_with(1 << exponent, offset, size, align).before + size - 1) >> exponent
    >= (1 << encoding.mantissa) - 1
}

spec fn are_too_fine(
  encoding: Encoding,
  offset: Offset,
  size: Length,
  align: Alignment,
  below: Int,
) -> Bool {
  every exponent in 0..address_bits {
    if exponent < below and exponent % encoding.step == 0 {
      is_too_fine(encoding, offset, size, align, exponent)
    }
  }
}

proof fn next_is_too_fine(
  encoding: Encoding,
  offset: Offset,
  size: Length,
  align: Alignment,
  exponent: Exponent,
) {
  require exponent % encoding.step == 0, are_too_fine(encoding, offset, size, align, exponent)
  require is_too_fine(encoding, offset, size, align, exponent)
  claim are_too_fine(encoding, offset, size, align, exponent + encoding.step)
}

proof fn is_needed(
  encoding: Encoding,
  offset: Offset,
  size: Length,
  align: Alignment,
  exponent: Exponent,
) {
  spec reach = reach_with(1 << exponent, offset, size, align)

  require exponent % encoding.step == 0, are_too_fine(encoding, offset, size, align, exponent)
  require exponent == address_bits or not is_too_fine(encoding, offset, size, align, exponent)

  claim encoding.needs_all(offset, size, align, reach)
  claim if align == address_space { reach.granule == encoding.granule(offset, size) }

  granule = 1 << exponent
  free_bits = granule - min(granule, align)
  late = ~offset & free_bits
  early = -((offset + size - 1) & free_bits) & free_bits
  prove late & (align - 1) == 0 and (late + offset) & (granule - 1) == reach.before by bits
  prove early & (align - 1) == 0
    and (early + offset + size - 1) & (granule - 1) == granule - 1 - reach.after by bits

  // With the record at either address, the machine picks this very granule.
  prove is_worst(late + offset, size, align, granule)
  prove is_worst(early + offset, size, align, granule)  // The same goes for the other address.
  picks_it(encoding, late, offset, size, align, exponent)
  picks_it(encoding, early, offset, size, align, exponent)
}

// Whether the bits that the record's alignment leaves free are all set in the field's first byte's
// address, or all clear in its last's.
spec fn is_worst(address: Int, size: Length, align: Alignment, granule: Alignment) -> Bool {
  address % granule >= granule - align or (address + size - 1) % granule < align
}

proof fn picks_it(
  encoding: Encoding,
  record: Offset,
  offset: Offset,
  size: Length,
  align: Alignment,
  exponent: Exponent,
) {
  require exponent % encoding.step == 0, are_too_fine(encoding, offset, size, align, exponent)
  require exponent == address_bits or not is_too_fine(encoding, offset, size, align, exponent)
  require record % align == 0, is_worst(record + offset, size, align, 1 << exponent)
  claim encoding.exponent(record + offset, size, 0) == exponent

  address = record + offset
  low_bits_are_fixed(record, offset, align, 1 << exponent)
  count_is_bounded(address, size, reach_with(1 << exponent, offset, size, align).before, exponent)
  stops_in_time(encoding, address, size, 0, exponent)
  stops_with_room(encoding, address, size, 0)
  chosen = encoding.exponent(address, size, 0)
  if chosen < exponent {
    // The address is the worst for the smaller granule too, whichever end makes it so.
    finer_rounds_less(address, chosen, exponent)
    finer_rounds_less(address + size - 1, chosen, exponent)  // This is the field's last byte.
    worst_count(record, offset, size, align, chosen)
    prove is_too_fine(encoding, offset, size, align, chosen)
  }
}

proof fn stops_with_room(encoding: Encoding, address: Int, size: Int, from: Exponent) {
  spec chosen = encoding.exponent(address, size, from)

  require from % encoding.step == 0

  claim chosen % encoding.step == 0
  claim chosen == address_bits or granule_count(address, size, 1 << chosen) < 1 << encoding.mantissa

  decreases address_bits - from

  if from < address_bits {
    stops_with_room(encoding, address, size, from + encoding.step)
  }
}

proof fn worst_count(
  record: Offset,
  offset: Offset,
  size: Length,
  align: Alignment,
  exponent: Exponent,
) {
  spec granule = 1 << exponent
  spec before = reach_with(granule, offset, size, align).before

  require record % align == 0, is_worst(record + offset, size, align, granule)

  claim granule_count(record + offset, size, granule) == ((before + size - 1) >> exponent) + 1

  low_bits_are_fixed(record, offset, align, granule)
  address = record + offset
  fixed = min(granule, align)
  prove record & (align - 1) == 0
  prove address & (fixed - 1) == offset & (fixed - 1) by bits
  prove if address & (granule - 1) >= granule - fixed {
    address & (granule - 1) == granule - fixed + (address & (fixed - 1))
  } by bits

  prove if address % granule >= granule - align { address % granule == before }
  slides_for_free(address, size, before, exponent)
}

// Moving a field on to `before` in its granule adds none, if its last byte stays in the same one.
proof fn slides_for_free(address: Address, size: Length, before: Offset, exponent: Exponent) {
  spec granule = 1 << exponent

  require 0 <= before - address % granule < granule - (address + size - 1) % granule

  claim granule_count(address, size, granule) == ((before + size - 1) >> exponent) + 1

  last = address + size - 1
  division_is_unique(
    before + size - 1,
    granule,
    last / granule - address / granule,
    last % granule + before - address % granule,
  )
}
