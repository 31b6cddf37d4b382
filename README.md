# padbounds

`padbounds` lays out records for an invented machine whose pointers carry their own bounds. Those
bounds are stored in a few bits, so the machine rounds a large field's outward, to multiples of a
power of two that's called its granule. A pointer to that field can then reach the field beside it,
which is called an exposure.

You give the command your record declarations, and mark the fields whose pointers must be kept in as
`protected`. It finds their exposures, repairs them by alignment, padding and reordering, and prints
what protecting each field costs.

## Running it
The file examples/router.txt declares two records. Its first line says how many bits the machine has
for a range, and `at 0` pins a field, so that no repair may move it.

    bounds mantissa 8;

    record Packet {
      length:  u16;
      payload: u8[1001] protected;
      secret:  u8;
    }

    record Queue {
      magic:   u32 at 0;
      packets: Packet[60] protected;
      key:     u8[32] protected;
      next:    ptr;
    }

Build the command and give it that file, from the top of the project:

    stet build -o tmp/padbounds
    tmp/padbounds examples/router.txt

It prints each record's exposures, and then its repaired layout:

    record Packet
    declared: 1004 bytes aligned to 2
    exposure: payload can reach 2 bytes of length, 1 byte of secret, 2 bytes past the record
    repaired: 1008 bytes aligned to 4 (+4)
    offset   was  size  cost  inner  field      type      bounds   notes
         0     2  1001     4         payload    u8[1001]  0..1004
      1001           3               (padding)
      1004     0     2               length     u16
      1006  1003     1               secret     u8
      1007           1               (padding)

    record Queue
    declared: 60288 bytes aligned to 8
    exposure: packets can reach 248 bytes before the record, 4 bytes of magic, 32 bytes of key, 8 bytes of next, 208 bytes past the record
    repaired: 60928 bytes aligned to 256 (+640)
    offset    was   size  cost  inner  field      type        bounds      notes
         0      0      4               magic      u32                     pinned
         4             4               (padding)
         8  60280      8               next       ptr
        16  60244     32     0         key        u8[32]      exact
        48           208               (padding)
       256      4  60480   400    240  packets    Packet[60]  256..60928  stride 1008 (was 1004)
     60736           192               (padding)

- `was` is the field's offset as declared.
- `cost` is the bytes that protecting the field adds to one record, and `inner` is what the repair
  of the record inside it adds, over all its elements. Together they add up to the record's growth.
- `bounds` is what a pointer to a protected field can reach, from the first offset up to the second.
  It says `exact` if that's just the field.

The command has three options. `--check` only lists the exposures, `--emit` prints your file with
its repairs written in, and `--max-align N` puts a cap on how far any record is aligned:

    tmp/padbounds --check examples/router.txt
    tmp/padbounds --emit examples/router.txt
    tmp/padbounds --max-align 16 examples/router.txt

With no file, it reads standard input. If it finds no repair, it says why, prints no layout and
exits with 1, which is also the code when `--check` finds an exposure. It exits with 2 for bad input
or options, and with 3 if output was lost. A closed pipe ends it with 141.

## What's proved and what's only tested
The proofs start at the parsed declarations, and stop at the layouts, costs, pins and new
declarations that the output is printed from. They take the machine to be as src/bounds.stet
describes it. src/rules.stet, src/outside.stet and src/redeclare.stet have their exact wording.

These are proved of every repair that's returned, though it's only tested that one is found:
- **Nothing is exposed.** A pointer to a protected field reaches all of that field, no byte of
  another, and nothing outside its record. That holds wherever the record is, so long as its address
  is a multiple of its repaired alignment, and in every element of every array of records, however
  deeply they're nested. A pointer to an unprotected field may still reach a protected one.
- **Fields are as declared.** Each is at its pin, aligned, inside the record and apart from the
  rest. Its size and alignment come from its type, its counts and any inner record's repaired
  layout. An `ordered` record keeps its order, and a declared `align` is kept.
- **An exact field gets no padding on its own account.** A protected field that was exact as
  declared, and is still that size, stays exact and doesn't raise its record's alignment, except by
  its type. If it moves, it may have to start at a multiple of its granule.
- **There's no spare padding away from inexact fields.** In a record that needed repair, each gap is
  only what it takes to reach a pin or the next aligned offset, whatever pads were declared. That
  leaves out the gaps beside a protected field that was inexact as declared, or has changed size.
- **A record that exposes nothing isn't changed,** unless one inside it changed size or alignment. A
  file that exposes nothing, and is within any cap as declared, is never refused a repair, and comes
  back as declared.
- **A record's costs add up** to its growth, or to 0 if it didn't grow. A field has a `cost` only if
  it was exposed as declared, so never if it was exact then. It has an `inner` only if the record in
  it changed size or alignment.

These are proved too:
- The declared layouts are those of C, plus any pads, pins and `align` that you wrote.
- The declarations that `--emit` works out can give no layouts but the repaired ones, in every
  offset, size and alignment. They have each field once, with just its old type, protection and pin,
  and keep `ordered`. Writing them out as text is only tested.
- A field's bounds are the machine's worst rounding on each side, no more and no less, over the
  addresses that the record's alignment allows.
- Every exposed field is found, and no safe field is called exposed.
- If a pin is found to keep a record from an alignment, it really does. That field is pinned at that
  offset, which isn't a multiple of the alignment, and every layout of the file that keeps its pins
  aligns that record less.

Three things are checked on every run instead. Rearranging a record loses or repeats no field, which
the proofs above rely on. A record that grew has a field to charge. And no layout is aligned to more
than `--max-align`. If one of those failed, the command would stop with a panic, and print no
layout. It isn't proved that it never panics.

The rest is only tested, mostly on randomly drawn files, against a model machine that tries every
element at every address:
- **Parsing, printing and exit codes** are tested by running the command. The tests read the printed
  report back and judge each row, including which bytes of which neighbors a field is said to reach.
- **The text that `--emit` prints** is compared with a model on untidy files, with their comments
  and line endings. The tests also read it back, and find that it's accepted, declares the reported
  layouts, passes `--check` and is emitted again unchanged.
- **A repair is found where there is one.** Valid declarations are accepted, and refusals are
  compared with a search of small files. With nested records a repair can be missed (see Limits).
- **A record of up to ten fields grows no more than it has to,** with any pins or cap, given the
  layouts of the records in it. Each record is made small for its own sake, which isn't always best
  for one that holds it.
- **The padding next to an inexact field is no more than it needs,** so no old pad is left there.
- **Growth is divided among the fields as NOTES.md says.** Each `cost` and `inner` in a small record
  that no other holds is compared with a search, also where the record has no layout while it's half
  repaired.
- **The right records give way to a pin,** by being reordered or aligned less. One that comes after
  an `ordered` record's last pin doesn't. A holder's pins are only judged once the records in it
  have layouts, and a pin that's only overrun later still has the records in its way reordered.
- **The cap works like a pin.** A record above the cap gets the layout and costs that it would if it
  were pinned there, and a cap that's already met changes nothing.
- **A record's layout and costs don't depend on records that aren't tied to it,** by holding or
  being held at any remove. Drawn files are repaired alone, and then shuffled together.
- **A refusal names another record's pin whenever it should.** The tests check which pin and record
  it picks, and that the refused record is then repaired on its own.

## Declarations
A file begins with the encoding, `bounds mantissa M;` or `bounds mantissa M step S;`. A pointer's
range is fewer than 2^M granules. A granule is 1 byte, or 2^S, or 2^2S and so on, and the machine
rounds both ends outward to the smallest that will do. M is 2 to 48, and S is 1 (the default) to 4.
So with `mantissa 8`, up to 255 bytes are exact anywhere, and 1001 bytes are rounded to fours.

| Write | For |
|-|-|
| `record Name { … }` | a record, which is laid out as in C until it's repaired |
| `record Name align 64 { … }` | one that's aligned to at least 64 |
| `record Name ordered { … }` | one whose fields may not be reordered |
| `name: u32;` | a field of `u8` to `u64`, `i8` to `i64`, `f32`, `f64`, `ptr` (8 bytes) or an earlier record |
| `name: u8[4][100];` | an array |
| `name: u8[1001] protected;` | a field whose pointers mustn't reach any other |
| `name: u32 at 0x10;` | a field that's pinned at that offset in its record |
| `pad 3;` | bytes that belong to no field, and that bounds may reach |

A pad only lasts while its record has nothing to repair. A record that exposes something, or holds
one that changed size or alignment, loses all of its pads and is laid out afresh. So **bytes that
must stay reserved need a field**, such as `reserved: u8[8] at 4;`.

`#` begins a comment, and lines may end in LF, CR LF or CR. NOTES.md has the finer rules.

## Writing the repair back
`--emit` prints your file, rewritten to declare the layouts that the report shows. What it prints
passes `--check`, and you can go on editing it and emit it again. It writes no file, and prints
nothing if it finds no repair or the input is bad. It can't be used with `--check`. To replace a
file, go through another, since `> router.txt` would empty it before it's read:

    tmp/padbounds --emit router.txt > router.new && mv router.new router.txt

Packet, from the first example, becomes:

    record Packet align 4 {
      payload: u8[1001] protected;
      pad 3;
      length:  u16;
      secret:  u8;
    }

A record that the report calls `no change` is copied byte for byte, as is all that's between
records. In the others, each field keeps its text and its comments, and old pads give way to those
that the repair needs.

**An emitted `align` is then kept like any other.** Later repairs never align the record less, even
if the field that needed it is gone, and pinning the record off that alignment is bad input. Delete
the `align` to have it worked out again.

## Staying within your allocator's alignment
A layout is only safe at a multiple of its alignment, and a repair can ask for a lot: Queue, above,
needs 256. If your records come from an allocator that gives less, pass what it does give as
`--max-align N`, a power of two from 1 to 2^48. No layout is then aligned to more than N.

**You pay in padding.** A record that would be aligned to more than N is laid out as if another
pinned it at N. Each protected field whose granule is larger than N is padded on both sides, for
wherever the record may fall. That's up to about a granule on each side, in every array element, and
it shows under `cost`. With `--max-align 16`, Queue takes 61,008 bytes in place of 60,928, and
`packets` costs 480 in place of 400. The cap is only a ceiling, so Packet stays aligned to 4.
Rarely, a record that's tied to a capped one is aligned further than without the cap, though never
above it.

A file that's repaired without the cap may be refused with it, with exit code 1:
- A pin may leave no room for the padding, as when a large protected field is pinned at 0.
- A record may need more than N as it's declared, by its `align` or by a field's type, as `u64` does
  under a cap of 4. That goes for an `align` from an earlier `--emit` too, so delete those first.

`--emit` writes the capped layouts but not the cap, so give the option again after you edit the
file. `--check` repairs nothing, and can't be used with it.

## Limits

### `ordered` and `at` don't hold the fields of an inner record
They apply only to the record that they're written in. So `h` stays at 0 here, but Hdr is still
reordered, and its `len` moves from 0 to 1004:

    bounds mantissa 8;
    record Hdr { len: u16; body: u8[1001] protected; crc: u8; }
    record Wire ordered { h: Hdr at 0; }

To describe a fixed format, write `ordered` or pin the fields at every level.

### A record of more than ten fields may not be the smallest
A record of up to ten fields grows no more than it has to. A wider one is packed by a quick rule, so
**one that has a pin can come out far too large**. This goes from 4332 bytes to 8308, because `data`
is pushed past the pin, and all of that is shown as the cost of `name`:

    bounds mantissa 8;
    record Page {
      tag: u8; data: u8[4000]; name: u8[301] protected; flag: u8; crc: u32 at 4304;
      a: u32; b: u32; c: u32; d: u32; e: u32; f: u32;
    }

So if a wide record grows by much more than its granules, look for a large field that moved past a
pin, and do one of these:
- Move some fields into a record of their own, until ten or fewer are left. With `a` to `f` in one,
  Page stays at 4332 bytes.
- Reorder the fields by hand, since your order is kept unless another is smaller. With `flag` before
  `name`, Page stays at 4332 too.
- Pin the large field where it is. With `data` at 1, Page takes 4612.

A wide record that's capped, or pinned in another, may not be the smallest possible either.

### A record in the last pinned field gives way too
When a repair would overrun a pin, the records in that pin's way give way: they're reordered and
aligned less until it fits. In an `ordered` record, that goes for the last pinned field too, though
there's no pin after it to push. So Log, below, gives way along with Msg and grows by 504 bytes.
Without `at 2048`, it wouldn't grow.

    bounds mantissa 8;
    record Msg { id: u32 at 0; body: u8[2001] protected at 8; }
    record Log { text: u8[64000] protected; }
    record Frame ordered { tag: u32; msg: Msg; crc: u32 at 2020; log: Log at 2048; }

### Some files have no repair, and a few that have one are refused
A record that's alone in its file is refused only if no safe layout keeps its pins, any `ordered`
and any cap, unless it's near 2^48 bytes. One that another record pins can only be aligned as far as
that pin is, so it may be refused though it's repaired on its own. The message then names that pin
too. This file:

    bounds mantissa 8;
    record Frame { body: u8[1500] protected at 0; crc: u32; }
    record Slot { len: u32 at 0; f: Frame at 4; }

is refused with these words, on one line:

    found no repair: Frame.body is pinned at 0, but there's no room for it before 4;
    Slot.f is pinned at 4, which keeps Frame from being aligned to 8

With `f` at 8, it's repaired. Only one such pin is named, the one that allows the least alignment,
so there may be others to move. None is named if the record is refused on its own too, or if no pin
rules out its alignments, as when a record inside it was aligned less to make room in another.

With nested records, **a file that has a safe layout can be refused**. The command packs the inner
records and aligns them less to make room, but one of more than ten fields may be packed badly, as
above. The records in a pin's way are also aligned less all together, so this is refused, since Q
has to be and P can't be:

    bounds mantissa 2 step 3;
    record P { key: u8[8] protected at 0; }
    record Q { key: u8[17] protected at 9; }
    record R ordered { p: P; tag: u16; q: Q; end: u16 at 46; }

Pinning `q` at 12 gets it repaired. So if a refused record holds others, try ordering or pinning
fields by hand.

## Speed
These are seconds for files of a million fields, where all but the pinned ones are large, protected
arrays. Each pin is at a drawn position, with no room to spare. `--emit` takes about as long.

| Fields in each record | No pin | `--max-align 16` | One pin in each | Both |
|-|-:|-:|-:|-:|
| 6 | 1.2 | 2.2 | 3.5 | 4 |
| 10 | 1.2 | 5 | 11 | 14 |
| 100 | 1.2 | 6 | 12 | 16 |

So **a cap can take five times as long**, and more for wider records. Ten fields are the most whose
orders are searched. 10,000 such records with pins or a cap take up to about three seconds, or six
for the hardest that a search for slow ones found.

A record that has pins, is `ordered`, is capped or is pinned off its granule is laid out again for
each field that may have a cost, so its time grows with the square of their number. In one record,
5,000 among 500 pins take about five seconds, or 13 among 5,000 pins. 20,000 that are `ordered` take
four, and so do 10,000 under a cap.

If a pin is in the way of an inner record's repair, the records in its way and their holders are
laid out again, up to about 50 times. A file of a million fields that was refused after some 40 of
those tries took 12 seconds, or 15 with a cap. If a record outside the refused one pins a record,
the refused one is also laid out on its own, which can take as long again.

A pin that's only overrun once another has been met starts those tries afresh. A nest of 50,000 such
pins takes under a second. But a record that holds one from every level is laid out again for each
level, which takes two seconds for 10,000 levels, or four with a cap, and grows with their square.
