# Notes

## Open questions
- **What is the bounds encoding?** The spec names none. Here a pointer holds a length of `mantissa`
  bits, counted in granules, and an exponent that picks the granule. The machine uses the smallest
  granule that can cover the range, and rounds both ends outward. Addresses have 48 bits.
- **Where is a record?** Rounding depends on the address, which a declaration doesn't give. So a
  record may be at any multiple of its alignment, with anything beside it. Bounds are "exact" only
  if they're exact at all those addresses, and bounds that leave the record are an exposure.
- **What if a pin and a protection can't both be kept?** The command says so and prints no layout.

## Rules that always hold
1. A pointer to a protected field reaches all of that field.
2. It reaches no byte of any other field, wherever the record is: alone, inside another record, or
   in any element of an array.
3. A pinned field is at the offset that I gave it.
4. A field whose bounds were already exact costs me nothing, and a record that exposes nothing
   isn't changed.
5. Every field that I declared is there once, at its full size, aligned, and overlapping no other.
6. The costs that I'm shown add up to what the record grew by.
