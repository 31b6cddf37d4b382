# Notes

## Open questions
None.

## Rules that always hold
1. A pointer to a protected field reaches all of that field.
2. It reaches no byte of any other field, wherever the record is: alone, inside another record, or
   in any element of an array.
3. A pinned field is at the offset that I gave it.
4. A field whose bounds were already exact costs me nothing, and a record that exposes nothing
   isn't changed.
5. Every field that I declared is there once, at its full size, aligned, and overlapping no other.
6. The costs that I'm shown add up to what the record grew by.
7. A pin that I'm told keeps a record from an alignment really does, and the refused record really
   is repaired on its own.

## Other rules
- Addresses have 48 bits, and README.md gives the bounds encoding.
- A record may be at any multiple of its alignment, with anything beside it. Bounds are "exact" only
  if they're exact at all those addresses.
- Bounds may never leave their record, even into a holder's padding. If they do, that's an exposure.
  So `A { big: u8[1000] protected at 0; }` is refused if another record pins it at 1.
- If a pin and a protection can't both be kept, the command says so and prints no layout.
- A nested file that has a safe layout may be refused, so long as README.md gives the limit. No
  wider search is wanted, and the times in README.md are acceptable.
- Fields are declared in order of offset, so a pin that's before the end of the field above it, or
  off its type's alignment, is bad input. So are an empty record and an array of no elements.
- A record or an array may be as large as the address space, 2^48 bytes.
- A protected array is protected as a whole. To protect each element from the next, make it a record
  with one protected field.
- The padding inside a field of record type counts as part of that field.
- A record has one layout, wherever it's used. If another record pins it at 12, it's aligned to no
  more than 4 everywhere, and its protected fields get padding on both sides to make up for that.
- If a record no longer fits its pins, the records in their way are reordered where that's smaller,
  and then their alignment is halved until it fits. None is aligned less than it was declared, and
  one with nothing to repair is left alone. If that fails too, the refusal names the furthest record
  that any attempt got to.
- Otherwise a repair aligns the record to its largest granule, unless it grows and is smaller with
  less alignment and more padding.
- At that alignment the declared order is kept, unless it no longer fits the pins, or it makes the
  record grow and another order is smaller. Reordering can leave a record smaller than it was
  declared, and then its costs are all 0.
- A record "on its own" is a file with the same encoding, and only that record and those inside it
  at any depth, in their order. All other records are outside.
- If a refused record is repaired on its own, the refusal goes on to name an outside pin, going by
  the alignments of that one repair. An outside record's pinned field holds down one of those
  records if its type is that record or contains it at any depth, in arrays too, and the pin isn't a
  multiple of that record's alignment. So a pin at 0 holds nothing down.
- The pin that's named is the one that allows the least alignment (6 and 2 both allow 2), and on a
  tie the first in the file. Its offset is in decimal. The record that's named is the last declared
  of those that it holds down. If no pin holds one down, nothing is added.
- Costs are charged one change at a time: inner records' repairs first, and then exposed fields in
  the order declared. So where two fields need the same padding, the first pays.
- A change that leaves the half-repaired record with no layout pays for the growth up to the next
  change that has one. No change pays for bytes that a later one wins back.
- A field that exposed nothing as declared has a `cost` of 0. If another's repair shifts it and it
  has to be aligned again, the other pays. If its own inner record grew, that's all under `inner`.
- An exposure gives the worst case on each side, which may be at two different addresses. It's listed
  once, under the record that declares the field.
