# Reviews
These describe the program as it was then. Their four bugs, and the gap about a seventh field, have
since been dealt with. README.md has today's limits and times.

## 2027-01-09, a second look after `--max-align`
Two bugs, both in how inner records give way to a pin, and neither needs the cap. No unsafe layout,
moved pin, lost text or panic turned up. The earlier review's two bugs are still open.

### 1. A record that comes after every pin is made to give way, so it grows or the file is refused
    bounds mantissa 8;
    record Msg { id: u32 at 0; body: u8[2001] protected at 8; }
    record Log { text: u8[64000] protected; }
    record Frame ordered { tag: u32; msg: Msg; crc: u32 at 2020; log: Log; }
    record Disk { logs: Log[1000]; }

**Right answer:** Log is 64,000 bytes aligned to 256, `text` costs 0, and Disk doesn't grow.
NOTES.md aligns a record to its largest granule, and only those in a pin's way are aligned less.
`log` comes after Frame's only pin, so just Msg is in the way. The program gives those layouts
itself if `msg` is pinned `at 4`, which is where it goes anyway.

**What it did:** Log is 64,504 bytes aligned to 4, `text` is said to cost 504, and Disk grows by
504,000 bytes. Nothing says why. The layouts are safe.

With `text: u8[64000] protected at 0;` the right answer is the same, and pinning `msg` at 4 again
gives it. But the file is refused with exit code 1: "Frame.crc is pinned at 2020, but there's no
room for it before 2024". README.md's limit on records that are aligned less all together is for
those "in a pin's way", so it doesn't cover this.

### 2. A file is refused though reordering one record of four fields repairs it
    bounds mantissa 8;
    record Msg { id: u8 at 0; body: u8[2001] protected at 8; }
    record Frame ordered { tag: u8; msg: Msg; crc: u8 at 2017; text: u8[301] protected; }
    record Head { a: u8; key: u8[1000] protected; n: u64; b: u8; }
    record Page ordered { head: Head; frame: Frame; end: u8 at 3343; }

**Right answer:** Head is reordered to `n`, `key`, `a`, `b` and takes 1016 bytes, so Page fits its
pin and stays at 3344 bytes. NOTES.md says that the records in a pin's way "are reordered where
that's smaller", and allows a refusal only where README.md gives the limit. Neither limit there
applies: Head has four fields, and its alignment needn't change. The program gives this
repair itself if `msg` is pinned `at 1`, where it goes anyway. What it emits then passes `--check`,
with or without that pin.

**What it did:** it exited with 1: "Page.end is pinned at 3343, but there's no room for it before
3344". It does the same under caps of 8 and 16.

I built both files by hand. Each needs a nested record with a tight pin, so they're rare.

### More known gaps that could hurt, for the owner to decide
- **A seventh field can nearly double a record that has a pin.** `record Page { tag: u8; data:
  u8[4000]; name: u8[301] protected; flag: u8; crc: u32 at 4304; a: u32; b: u32; }` goes from 4316
  bytes to 8308, and all the growth is shown as the cost of `name`. Another order is safe in 4316,
  and without `b` the record doesn't grow. README.md only says that it "may not be the smallest
  possible".
- **`ordered` and `at` don't hold the fields of an inner record.** With `record Hdr { len: u16;
  body: u8[1001] protected; crc: u8; }`, `record Wire ordered { h: Hdr at 0; }` still has `len`
  moved behind `body`. Someone who describes a fixed format has to mark each level.
- **A file that's cut short between records is taken as whole.** Even `bounds mantissa 8;` alone
  passes `--check`, with no output.

### What I tried
- About 990,000 drawn nested files, shuffled together into 6,500 larger ones, with and without a
  cap. No record's report changed for being beside the others. No file that was refused was repaired
  under a tighter cap.
- About 37,000 drawn records of 5 to 10 fields, with pads, pins and caps, against an exact search. I
  compared refusals, sizes, whether the declared order was kept, and the costs of 7,000. The only
  differences were the sizes of records that have over six fields and a pin or a cap.
- Links, dangling and looping links, a slow FIFO, non-blocking pipes, odd file names, a limit on the
  output's size, emitting onto the input, and piping the command into itself. Odd numbers, spaces
  and control characters.
- Speed, two runs at a time. 5,000 exposed fields took 8 s among 500 pins and 27 s among 5,000. A
  million fields took 4 to 14 s in records of 6 to 100 with a pin each, and 37 s in one record with
  333,333 pins.

## 2027-01-09, after `--max-align`
Two small bugs. No unsafe layout, moved pin, lost text or panic turned up.

### 1. The cap aligns records further that have nothing to do with any capped record
    bounds mantissa 8;
    record Key ordered { a: u8; big: u8[2001] protected; b: u8; pad 21; }
    record Tight ordered {
      tag: u8; key: Key; end: u8 at 2025; log: u8[4000] protected; rest: u8[16];
    }
    record Ring ordered { a: u8; key: Key protected; b: u8[5]; }
    record Seal ordered { a: u8; big: u8[2001] protected; b: u8; pad 21; }
    record Box ordered { tag: u8; seal: Seal; end: u8 at 2025; }

**Right answer:** with `--max-align 4`, Seal is 2017 bytes and Box is 2026, both aligned to 1, as
they are without the option. The ticket says "The cap is only a ceiling. No record is aligned
further because of it." Neither is above the cap, and neither holds or is held by the first three.
The program gives those layouts itself if Ring is deleted, or if there's no cap and holders pin
Tight and Ring at 4.

**What it did:** Seal is 2020 bytes and Box is 2028, both aligned to 4. So Box grows too.

It's rare: I built it by hand, and the layouts are safe and within the cap. NOTES.md allows for it
("it's as if every record were pinned at N"), but the ticket doesn't. It isn't the open question
there, since no two rules clash over Seal or Box.

### 2. A capped run takes seven times as long, where README.md says "up to about twice"
    awk 'BEGIN {
      print "bounds mantissa 8;"
      for (i = 0; i < 166667; i++) {
        printf "record R%d {", i
        for (j = 0; j < 6; j++) printf " f%d: u8[%d] protected;", j, 5000 + (i * 6 + j) * 7919 % 85000
        print " }"
      }
    }' > six.txt

**Right answer:** this has a million fields, six to a record and no pins, and takes 2.2 s without
the cap. So by README.md it takes 4 or 5 s with `--max-align 16`.

**What it did:** it took 16.4 s. That's still seconds, so it may be the sentence that should change.

### Known gaps that could hurt, for the owner to decide
I tried each of these, and it behaves as README.md or NOTES.md says.
- **Reserved bytes are reused without a warning.** In `record Regs { ctl: u32 at 0; pad 8; irq: u32
  at 12; n: u32; buf: u8[1001] protected; k: u8; }`, `n` and `k` move into the pad between the pins.
- **Forgetting the cap once undoes it.** Emit `record Log { text: u8[16000] protected; seal: u32; }`
  with `--max-align 16`, change 16000 to 16100, and emit it without the option. It's now `align 64`,
  which isn't safe from a 16-byte allocator, and `--check` has no way to say so.
- **A file that was emitted without the cap can be refused with it,** until its `align`s are deleted
  by hand. examples/router.txt is, under 16.
- **A protected field can still be reached from an unprotected one.** In `record A { big: u8[1001];
  key: u8[32] protected; }`, a pointer to `big` covers the start of `key`, and the report says
  `no change`. That follows SPEC.md, but the word may suggest otherwise.
- **A record inside a capped one can be aligned further,** as in NOTES.md's open question. So can
  another that holds it: Ring, above, goes from 1 to 4.
- **A nested file with a safe layout can be refused,** as both of README.md's examples are.
- **A wide record is slow under a cap.** 10,000 exposed fields took 8 to 17 s, and 0.04 s without.

### What I tried
- About 170,000 drawn files, each with no cap and with three caps, against a separate model of the
  machine. They had nesting, pads, tight pins, mantissas from 2 to 48 and sizes up to 2^48. I
  compared the exposures, every row, the bounds, the sums of costs, the cap against a pinning
  holder, and a sample of what `--emit` prints, read back. For small files I searched for a smaller
  layout, and for a repair of each refused one. The one repair that it found aligns a record
  needlessly, so that its holder loses its pads.
- About 49,000 refusals, with and without a cap, against NOTES.md's rule for which pin is named.
- 30 ways of giving the options. Keywords as names, comments that look like declarations,
  byte-order marks, mixed line endings, files cut short or doubled, and numbers that overflow.
- A full disk, closed input and output, a million fields, and records nested 200,000 deep.
