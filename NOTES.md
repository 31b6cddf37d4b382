# Notes

## Open questions
- An `ordered` record's last pinned field counts as in the way of its pins, as it always has, though
  there's no pin after it to push. So Log below gives way along with Msg, and grows by 504 bytes,
  where it wouldn't without `at 2048`. Should it be left alone too?

      bounds mantissa 8;
      record Msg { id: u32 at 0; body: u8[2001] protected at 8; }
      record Log { text: u8[64000] protected; }
      record Frame ordered { tag: u32; msg: Msg; crc: u32 at 2020; log: Log at 2048; }

## Rules that always hold
1. A pointer to a protected field reaches all of that field.
2. It reaches no byte of any other field, wherever the record is: alone, inside another record, or
   in any element of an array.
3. A pinned field is at the offset that I gave it.
4. A field whose bounds were already exact costs me nothing, and a record that exposes nothing
   isn't changed.
5. Every field that I declared is there once, at its full size, aligned, and overlapping no other.
6. The costs that I'm shown add up to what the record grew by.
7. A pin that I'm told keeps a record from an alignment really does, and the refused record really
   is repaired on its own.
8. What `--emit` prints declares exactly the repaired layouts: every offset, size and alignment. So
   it passes `--check`, and emitting it again changes no byte.
9. Emitting loses no field, protection, pin, `ordered` or comment, and adds no pin.
10. Pads and `--max-align` make no difference to a run that doesn't use them, in answers or speed.
11. No layout that I'm given under `--max-align N` is aligned to more than N.
12. A record of up to ten fields grows no more than it has to, given the layouts of those in it, and
    within the alignment that a cap or another record's pin leaves it.
13. Records that aren't tied to mine never change its layout or costs. Two records are tied if one
    holds the other, or if both are tied to a third.

## Other rules
- Addresses have 48 bits, and README.md gives the bounds encoding.
- A record may be at any multiple of its alignment, with anything beside it. Bounds are "exact" only
  if they're exact at all those addresses.
- Bounds may never leave their record, even into a holder's padding. If they do, that's an exposure.
  So `A { big: u8[1000] protected at 0; }` is refused if another record pins it at 1.
- If a pin and a protection can't both be kept, the command says so and prints no layout.
- A nested file that has a safe layout may be refused, so long as README.md gives the limit. No
  wider search is wanted, and the times in README.md are acceptable.
- Fields are declared in order of offset, so a pin that's before the end of a field or pad above it,
  or off its type's alignment, is bad input. So are a record with no fields, even if it has pads,
  and an array of no elements.
- A pad starts just where the field or pad before it ends, and its size is written like an array's
  count. It counts in the declared offsets and size, and bounds may reach it. The report shows each
  whole gap as one `(padding)` row. `pad` is a field's name if a `:` comes next.
- A record with nothing to repair keeps its pads. One that exposes something, or holds a record that
  changed size or alignment, loses them all. Whether it grows, and what that costs, is measured from
  its declared size, pads included.
- A record or an array may be as large as the address space, 2^48 bytes.
- A protected array is protected as a whole. To protect each element from the next, make it a record
  with one protected field.
- The padding inside a field of record type counts as part of that field.
- A record has one layout, wherever it's used. If another record pins it at 12, it's aligned to no
  more than 4 everywhere, and its protected fields get padding on both sides to make up for that.
- If a record no longer fits its pins, the records in their way are reordered where that's smaller,
  and then their alignment is halved until it fits. None is aligned less than it was declared, and
  one with nothing to repair is left alone. If that fails too, the refusal names the furthest record
  that any attempt got to.
- A record's pins are judged once all the records in it have layouts. A pin that's only overrun
  after another record has given way gets the same steps, beginning with the reordering.
- In an `ordered` record, the fields in the way of its pins are the last pinned one and those before
  it, or all of them if it outgrows the address space. In any other, they're the pinned ones. The
  records in those fields give way, at any depth. One in another field may still have to, for a pin
  further out or in another holder.
- Otherwise a repair aligns the record to its largest granule, unless it grows and is smaller with
  less alignment and more padding.
- At that alignment the declared order is kept, unless it no longer fits the pins, or it makes the
  record grow and another order is smaller. Reordering can leave a record smaller than it was
  declared, and then its costs are all 0.
- Under `--max-align N`, the file is repaired as if another record pinned at N each record whose
  repair without the cap is aligned to more. So a cap that the repair already meets changes nothing,
  not even a cost. If a group of tied records has no repair without the cap, or gets none within it
  that way, it's as if each record in that group were pinned at N.
- A capped record gets its pinned layout, even if a record that's tied to it is then aligned further
  than without the cap. That one stays within the cap.
- The cap takes away no alignment that a record has as declared, by its `align` or a field's type.
  If that's more than N, the file is refused with exit code 1, even if it exposes nothing. The
  message names the first such record, ahead of any other that has no repair.
- Any other refusal under the cap is worded as usual, and doesn't mention the cap.
- N is written in decimal. If `--max-align` is given twice, the last counts.
- A record "on its own" is a file with the same encoding and any cap, and only that record and those
  inside it at any depth, in their order. All other records are outside.
- If a refused record is repaired on its own, the refusal goes on to name an outside pin, going by
  the alignments of that one repair. An outside record's pinned field holds down one of those
  records if its type is that record or contains it at any depth, in arrays too, and the pin isn't a
  multiple of that record's alignment. So a pin at 0 holds nothing down.
- The pin that's named is the one that allows the least alignment (6 and 2 both allow 2), and on a
  tie the first in the file. Its offset is in decimal. The record that's named is the last declared
  of those that it holds down. If no pin holds one down, nothing is added.
- Costs are charged one change at a time: inner records' repairs first, and then exposed fields in
  the order declared. So where two fields need the same padding, the first pays.
- A change that leaves the half-repaired record with no layout pays for the growth up to the next
  change that has one. No change pays for bytes that a later one wins back.
- A field that exposed nothing as declared has a `cost` of 0. If another's repair shifts it and it
  has to be aligned again, the other pays. If its own inner record grew, that's all under `inner`.
- An exposure gives the worst case on each side, which may be at two different addresses. It's listed
  once, under the record that declares the field.
- `--emit` refuses what the report does, with the same message and exit code, and prints nothing
  then. With `--check` too, it exits with 2.
- It rewrites only the records that the report doesn't call `no change`, from the word `record` to
  the `}`. Everything else is copied byte for byte, even a byte-order mark.
- After a rewritten record's name comes `align` with the repaired alignment, if it was declared with
  one (even `align 1`) or its fields' repaired types give less. Then comes any `ordered`.
- Its fields are in repaired order, each on a new line, and copied exactly from the name to the `;`,
  with any comments and line endings in between.
- A `pad` is written only where the next field, or the record's end, would otherwise come too early,
  so never before a pinned field. It's the whole gap, and comes before any comments that are above
  that field or the `}`.
- A comment straight after the `{` or a field, on the same line, stays after it, with one space
  between. Any other that's outside a field's text, such as one before the `{` or after a pad, gets
  its own line above the field that was declared next, or just before the `}` if none was. Those
  keep their order. A comment runs to the end of its line, so it keeps any spaces there.
- New lines inside the braces are indented by two spaces, and the `}` isn't indented. Blank lines
  between fields go. New numbers are decimal. New lines end as the file's first line does, or in LF
  if it has no ending.
