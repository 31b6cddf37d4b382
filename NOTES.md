# Notes

## Rules that always hold
1. A pointer to a protected field reaches all of that field and no byte of any other, wherever the
   record is: alone, inside another record, or in any element of an array.
2. Every declared field is there once, at its full size, aligned, and overlapping no other. A pinned
   field is at its pin.
3. A field whose bounds were already exact costs nothing. A record that exposes nothing isn't
   changed, unless a record in it changes size or alignment.
4. The costs that are shown add up to what the record grew by.
5. A record of up to ten fields grows no more than it has to, given the layouts of those in it, and
   within the alignment that a cap or another record's pin leaves it.
6. Records that aren't tied to a record never change its layout or costs. Two records are tied if
   one holds the other, or if both are tied to a third.
7. No layout that's given under `--max-align N` is aligned to more than N.
8. A pin that's said to keep a record from an alignment really does, and the refused record really
   is repaired on its own.
9. What `--emit` prints declares exactly the repaired layouts: every offset, size and alignment. So
   it passes `--check`, and emitting it again changes no byte. It loses no field, protection, pin,
   `ordered` or comment, and adds no pin.

## Other rules
These are the ones that neither SPEC.md nor README.md gives.

### Declarations
- Addresses have 48 bits, and a record or an array may be as large as all 2^48 bytes.
- Fields are declared in order of offset, so a pin that's before the end of a field or pad above it,
  or off its type's alignment, is bad input. So are a record with no fields, even if it has pads,
  and an array of no elements.
- A pad starts just where the field or pad before it ends, and its size is written like an array's
  count. It counts in the declared offsets and size, from which growth and costs are measured. The
  report shows each whole gap as one `(padding)` row. `pad` is a field's name if a `:` comes next.

### Exposures
- A record may be at any multiple of its alignment, with anything beside it. So bounds are "exact"
  only if they're exact at all those addresses, and bounds that leave their record are an exposure,
  even if they only reach a holder's padding.
- A protected array is protected as a whole. To protect each element from the next, make it a record
  with one protected field.
- The padding inside a field of record type counts as part of that field.
- An exposure gives the worst case on each side, which may be at two different addresses. It's
  listed once, under the record that declares the field.

### Repairs
- **Alignment and order.** A repair aligns a record to its largest granule, unless the record grows
  and is smaller with less alignment and more padding. At that alignment the declared order is kept,
  unless it no longer fits the pins, or it makes the record grow and another order is smaller.
- **One layout.** A record has one layout, wherever it's used. If another record pins it at 12, it's
  aligned to no more than 4 everywhere, and its protected fields are padded on both sides instead.
- **Giving way.** A record's pins are judged once all the records in it have layouts. Whenever it
  doesn't fit them, the records in their way, at any depth, are reordered where that's smaller, and
  then their alignment is halved until it fits. None is aligned less than it was declared, and one
  with nothing to repair is left alone. The fields in the way are the pinned ones, and in an
  `ordered` record also those before its last pin, or all of them if it outgrows the address space.
  A record in another field only gives way to a pin further out or in another holder. If giving way
  fails, the refusal names the furthest record that any attempt got to. No wider search is wanted,
  so long as README.md gives the limit.
- **The cap.** Under `--max-align N`, the file is repaired as if another record pinned at N each
  record whose repair without the cap is aligned to more. So a cap that the repair already meets
  changes nothing, not even a cost. If a group of tied records has no repair without the cap, or
  gets none within it that way, it's as if each record in that group were pinned at N. The first
  record that's aligned to more than N as declared is refused ahead of any other, even if it exposes
  nothing, and only that refusal mentions the cap. N is written in decimal, and if the option is
  given twice, the last counts.
- **The pin that a refusal names.** A refused record is tried "on its own", in a file with the same
  encoding and cap, and only that record and those inside it at any depth, in their order. All other
  records are outside. If that file is repaired, an outside record's pinned field holds down each of
  its records that the field is or contains, at any depth and in arrays too, where the pin isn't a
  multiple of that record's alignment in that repair. Of those pins, the refusal names the one that
  allows the least alignment (6 and 2 both allow 2), and on a tie the first in the file. It gives
  the offset in decimal, and the last declared of the records that the pin holds down.

### Costs
- Costs are charged one change at a time: inner records' repairs first, and then exposed fields in
  the order declared. So where two fields need the same padding, the first pays. A change that
  leaves the half-repaired record with no layout pays for the growth up to the next change that has
  one, and no change pays for bytes that a later one wins back.
- If another field's repair shifts one that exposed nothing, and it has to be aligned again, the
  other pays. If its own inner record grew, that's all under `inner`.

### What `--emit` writes
- It refuses what the report does, with the same message and exit code.
- A record is rewritten from the word `record` to the `}`. A byte-order mark is kept.
- After a rewritten record's name comes `align` with the repaired alignment, if it was declared with
  one (even `align 1`) or its fields' repaired types give less. Then comes any `ordered`.
- Its fields are in repaired order, each on a new line, and copied exactly from the name to the `;`,
  with any comments and line endings in between.
- A `pad` is written only where the next field, or the record's end, would otherwise come too early,
  so never before a pinned field. It's the whole gap, and comes before any comments that are above
  that field or the `}`.
- A comment straight after the `{` or a field, on the same line, stays after it, with one space
  between. Any other that's outside a field's text, such as one before the `{` or after a pad, gets
  its own line above the field that was declared next, or just before the `}` if none was. Those
  keep their order. A comment runs to the end of its line, so it keeps any spaces there.
- New lines inside the braces are indented by two spaces, and the `}` isn't indented. Blank lines
  between fields go. New numbers are decimal. New lines end as the file's first line does, or in LF
  if it has no ending.
