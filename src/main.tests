// These tests run the real main on a simulated machine.
import server/scenarios { CommandResult, run_command, start_command }
import ./command { no_repair, printed, refused, run_on, with_tool }

const packet = `
  bounds mantissa 8;
  record Packet { length: u16; payload: u8[1001] protected; secret: u8; }
  `

test "prints each record's exposures and its repaired layout" with scenarios {
  expected = `
    record Packet
    declared: 1004 bytes aligned to 2
    exposure: payload can reach 2 bytes of length, 1 byte of secret, 2 bytes past the record
    repaired: 1008 bytes aligned to 4 (+4)
    offset   was  size  cost  inner  field      type      bounds   notes
         0     2  1001     4         payload    u8[1001]  0..1004
      1001           3               (padding)
      1004     0     2               length     u16
      1006  1003     1               secret     u8
      1007           1               (padding)
    `
  with_tool(() => {
    scenarios.write_file("packet", packet)
    expect run_command("packet") == printed(expected)
    expect run_command("", input: packet) == printed(expected)
  })
}

test "shows strides, pins, exact bounds and the costs of inner records" with scenarios {
  records = `
    record Id { key: u8[16] protected; }
    record Row { cells: u8[301] protected; }
    record Sheet { ids: Id[2] at 0; rows: Row[2]; }
    `
  expected = `
    record Id
    declared: 16 bytes aligned to 1
    repaired: no change
    offset  was  size  cost  inner  field  type    bounds  notes
         0    0    16     0         key    u8[16]  exact

    record Row
    declared: 301 bytes aligned to 1
    exposure: cells can reach 1 byte before the record, 1 byte past the record
    repaired: 302 bytes aligned to 2 (+1)
    offset  was  size  cost  inner  field      type     bounds  notes
         0    0   301     1         cells      u8[301]  0..302
       301          1               (padding)

    record Sheet
    declared: 634 bytes aligned to 1
    repaired: 636 bytes aligned to 2 (+2)
    offset  was  size  cost  inner  field  type    bounds  notes
         0    0    32            0  ids    Id[2]           pinned, stride 16
        32   32   604            2  rows   Row[2]          stride 302 (was 301)
    `
  with_tool(() => { expect run_on("", records) == printed(expected) })
}

test "an encoding's step makes the granules coarser" with scenarios {
  input = `
    bounds mantissa 8 step 4;
    record Tile { id: u8; cells: u8[3][100] protected; crc: u32; }
    `
  expected = `
    record Tile
    declared: 308 bytes aligned to 4
    exposure: cells can reach 12 bytes before the record, 1 byte of id, 4 bytes of crc, 8 bytes past the record
    repaired: 320 bytes aligned to 16 (+12)
    offset  was  size  cost  inner  field      type        bounds  notes
         0    1   300    12         cells      u8[3][100]  0..304
       300          4               (padding)
       304  304     4               crc        u32
       308    0     1               id         u8
       309         11               (padding)
    `
  with_tool(() => { expect run_command("", input) == printed(expected) })
}

test "growth is shown under the field that grew, and not the one that shrank" with scenarios {
  records = `
    record Grows { big: u8[3000] protected; }
    record Shrinks { a: u8; x: u64; b: u8; y: u64; c: u8; big: u8[1007] protected; }
    record Both ordered { g: Grows; s: Shrinks; end: u64[2] at 4040; }
    `
  expected = `
    record Grows
    declared: 3000 bytes aligned to 1
    exposure: big can reach 15 bytes before the record, 15 bytes past the record
    repaired: 3008 bytes aligned to 16 (+8)
    offset  was  size  cost  inner  field      type      bounds   notes
         0    0  3000     8         big        u8[3000]  0..3008
      3000          8               (padding)

    record Shrinks
    declared: 1040 bytes aligned to 8
    exposure: big can reach 1 byte of c
    repaired: 1032 bytes aligned to 8 (-8)
    offset  was  size  cost  inner  field      type      bounds    notes
         0    8     8               x          u64
         8   24     8               y          u64
        16   33  1007     0         big        u8[1007]  16..1024
      1023          1               (padding)
      1024    0     1               a          u8
      1025   16     1               b          u8
      1026   32     1               c          u8
      1027          5               (padding)

    record Both
    declared: 4056 bytes aligned to 8
    repaired: 4064 bytes aligned to 16 (+8)
    offset   was  size  cost  inner  field      type     bounds  notes
         0     0  3008            8  g          Grows
      3008  3000  1032            0  s          Shrinks
      4040  4040    16               end        u64[2]           pinned
      4056           8               (padding)
    `
  with_tool(() => { expect run_on("", records) == printed(expected) })
}

test "a record that can't be repaired exits with 1, and prints no layout" with scenarios {
  with_tool(() => {
    expect run_on("", `record A { a: u8; } record B { a: u8[1001] protected at 0; b: u8 at 1001; }`)
      == refused(
        1,
        "found no repair: B.b is pinned at 1001, but there's no room for it before 1004",
      )
  })
}

const frame = `record Frame { body: u8[1500] protected at 0; crc: u32; }`
const no_room_in_frame = "Frame.body is pinned at 0, but there's no room for it before 4"

test "a refusal names the outside pin that keeps the record from being aligned" with scenarios {
  with_tool(() => {
    expect run_on("", frame + `record Slot { len: u32 at 0; f: Frame at 4; }`) == no_repair(
      "{no_room_in_frame}; Slot.f is pinned at 4, which keeps Frame from being aligned to 8"
    )
  })
}

test "an outside pin holds a record down through other records and arrays" with scenarios {
  holders = `record Mid { frames: Frame[2]; } record Slot { len: u32 at 0; m: Mid at 0xc; }`
  with_tool(() => {
    expect run_on("", frame + holders) == no_repair(
      "{no_room_in_frame}; Slot.m is pinned at 12, which keeps Frame from being aligned to 8"
    )
  })
}

test "the record that's held down may be one inside the refused record" with scenarios {
  records = `
    record A { big: u8[1000] protected; }
    record B { a: A at 0; b: u8 at 1000; }
    record C { a: A at 1; }
    `
  with_tool(() => {
    expect run_on("", records) == no_repair(
      "B.b is pinned at 1000, but there's no room for it before 1006; "
        + "C.a is pinned at 1, which keeps A from being aligned to 4"
    )
  })
}

test "of the pins that hold a record down, the first that allows least is named" with scenarios {
  records = `
    record Tag { t: u8; }
    record A { big: u8[1500] protected at 0; tag: Tag; }
    record B { tag: Tag at 1; a: A at 4; }
    record C { a: A at 6; }
    record D { a: A at 2; }
    `
  with_tool(() => {
    expect run_on("", records) == no_repair(
      "A.big is pinned at 0, but there's no room for it before 6; "
        + "C.a is pinned at 6, which keeps A from being aligned to 8"
    )
  })
}

test "no outside pin is named for a record that's refused on its own too" with scenarios {
  hopeless = `record Frame { body: u8[1500] protected at 0; crc: u32 at 1500; }`
  with_tool(() => {
    expect run_on("", hopeless + `record Slot { len: u32 at 0; f: Frame at 8; }`)
      == no_repair("Frame.crc is pinned at 1500, but there's no room for it before 1504")
    expect run_on("", hopeless + `record Slot { len: u32 at 0; f: Frame at 4; }`)
      == no_repair(no_room_in_frame)
  })
}

test "the file is repaired once the outside pin allows the alignment" with scenarios {
  expected = `
    record Frame
    declared: 1504 bytes aligned to 4
    exposure: body can reach 4 bytes before the record, 4 bytes of crc
    repaired: 1512 bytes aligned to 8 (+8)
    offset   was  size  cost  inner  field      type      bounds   notes
         0     0  1500     8         body       u8[1500]  0..1504  pinned
      1500           4               (padding)
      1504  1500     4               crc        u32
      1508           4               (padding)

    record Slot
    declared: 1512 bytes aligned to 4
    repaired: 1520 bytes aligned to 8 (+8)
    offset  was  size  cost  inner  field      type   bounds  notes
         0    0     4               len        u32            pinned
         4          4               (padding)
         8    8  1512            8  f          Frame          pinned
    `
  with_tool(() => {
    expect run_on("", frame + `record Slot { len: u32 at 0; f: Frame at 8; }`) == printed(expected)
  })
}

test "a record with nothing to repair keeps its pads, and each gap is one row" with scenarios {
  records = `
    record Packet align 4 { payload: u8[1001] protected; pad 1; pad 0x2; length: u16; pad: u8; }
    record Slack { pad 5; a: u32; pad 9; }
    `
  expected = `
    record Packet
    declared: 1008 bytes aligned to 4
    repaired: no change
    offset   was  size  cost  inner  field      type      bounds   notes
         0     0  1001     0         payload    u8[1001]  0..1004
      1001           3               (padding)
      1004  1004     2               length     u16
      1006  1006     1               pad        u8
      1007           1               (padding)

    record Slack
    declared: 24 bytes aligned to 4
    repaired: no change
    offset  was  size  cost  inner  field      type  bounds  notes
         0          8               (padding)
         8    8     4               a          u32
        12         12               (padding)
    `
  with_tool(() => { expect run_on("", records) == printed(expected) })
}

test "a repaired record loses its pads, and grows from its size with them" with scenarios {
  records = `
    record Log ordered { pad 2; text: u8[1005] protected; pad 1; n: u16; }
    record Roomy { n: u16; text: u8[1005] protected; pad 40; }
    `
  expected = `
    record Log
    declared: 1010 bytes aligned to 2
    exposure: text can reach 2 bytes of n
    repaired: 1012 bytes aligned to 4 (+2)
    offset   was  size  cost  inner  field      type      bounds   notes
         0     2  1005     2         text       u8[1005]  0..1008
      1005           3               (padding)
      1008  1008     2               n          u16
      1010           2               (padding)

    record Roomy
    declared: 1048 bytes aligned to 2
    exposure: text can reach 2 bytes of n
    repaired: 1012 bytes aligned to 4 (-36)
    offset  was  size  cost  inner  field      type      bounds   notes
         0    0     2               n          u16
         2          2               (padding)
         4    2  1005     0         text       u8[1005]  4..1012
      1009          3               (padding)
    `
  with_tool(() => { expect run_on("", records) == printed(expected) })
}

test "a pad may not run past a pin, or past the address space" with scenarios {
  with_tool(() => {
    expect run_on("", `record Regs { ctl: u32; pad 8; irq: u32 at 8; }`)
      == refused(2, "Regs.irq is pinned at 8, but there's no room for it before 12")
    expect run_on("--check", `record Regs { ctl: u32; pad 4; irq: u32 at 8; }`) == CommandResult {}
    expect run_on("--check", `record A { a: u8; pad 0xffffffffffff; }`) == CommandResult {}
    for fields in ["a: u8; pad 0x1000000000000;", "pad 0x1000000000000; a: u8;"] {
      expect run_on("", "record A \{ {fields} }") == refused(2, "A doesn't fit in 2^48 bytes")
    }
  })
}

test "--max-align pads a record in place of aligning it further" with scenarios {
  router = `
    bounds mantissa 8;

    record Packet {
      length:  u16;
      payload: u8[1001] protected;
      secret:  u8;
    }

    record Queue {
      magic:   u32 at 0;
      packets: Packet[60] protected;
      key:     u8[32] protected;
      next:    ptr;
    }
    `
  expected = `
    record Packet
    declared: 1004 bytes aligned to 2
    exposure: payload can reach 2 bytes of length, 1 byte of secret, 2 bytes past the record
    repaired: 1008 bytes aligned to 4 (+4)
    offset   was  size  cost  inner  field      type      bounds   notes
         0     2  1001     4         payload    u8[1001]  0..1004
      1001           3               (padding)
      1004     0     2               length     u16
      1006  1003     1               secret     u8
      1007           1               (padding)

    record Queue
    declared: 60288 bytes aligned to 8
    exposure: packets can reach 248 bytes before the record, 4 bytes of magic, 32 bytes of key, 8 bytes of next, 208 bytes past the record
    repaired: 61008 bytes aligned to 16 (+720)
    offset    was   size  cost  inner  field      type        bounds     notes
         0      0      4               magic      u32                    pinned
         4             4               (padding)
         8  60280      8               next       ptr
        16           240               (padding)
       256      4  60480   480    240  packets    Packet[60]  16..60976  stride 1008 (was 1004)
     60736           240               (padding)
     60976  60244     32     0         key        u8[32]      exact
    `
  with_tool(() => {
    scenarios.write_file("router.txt", router)
    expect run_command("--max-align 16 router.txt") == printed(expected)
  })
}

const name_record = `record Name { tag: u8; text: u8[1001] protected; }`

test "a cap of 1 pads a protected field for any address" with scenarios {
  expected = `
    record Name
    declared: 1002 bytes aligned to 1
    exposure: text can reach 2 bytes before the record, 1 byte of tag, 3 bytes past the record
    repaired: 1008 bytes aligned to 1 (+6)
    offset  was  size  cost  inner  field      type      bounds   notes
         0    0     1               tag        u8
         1          3               (padding)
         4    1  1001     6         text       u8[1001]  1..1008
      1005          3               (padding)
    `
  with_tool(() => {
    expect run_on("--max-align 1", name_record) == printed(expected)
  })
}

test "a capped record's padding is paid for in every element" with scenarios {
  records = `
    record Page { data: u8[4000] protected; }
    record Pool { used: u16; pages: Page[3]; }
    `
  expected = `
    record Page
    declared: 4000 bytes aligned to 1
    exposure: data can reach 15 bytes before the record, 15 bytes past the record
    repaired: 4024 bytes aligned to 4 (+24)
    offset  was  size  cost  inner  field      type      bounds   notes
         0         12               (padding)
        12    0  4000    24         data       u8[4000]  0..4024
      4012         12               (padding)

    record Pool
    declared: 12002 bytes aligned to 2
    repaired: 12076 bytes aligned to 4 (+74)
    offset  was   size  cost  inner  field      type     bounds  notes
         0    0      2               used       u16
         2           2               (padding)
         4    2  12072           74  pages      Page[3]          stride 4024 (was 4000)
    `
  with_tool(() => { expect run_on("--max-align 4", records) == printed(expected) })
}

test "the cap is only a ceiling" with scenarios {
  cap = each(8, 4096, 1 << 48)
  expected = `
    record Frame
    declared: 1504 bytes aligned to 4
    exposure: body can reach 4 bytes before the record, 4 bytes of crc
    repaired: 1512 bytes aligned to 8 (+8)
    offset   was  size  cost  inner  field      type      bounds   notes
         0     0  1500     8         body       u8[1500]  0..1504  pinned
      1500           4               (padding)
      1504  1500     4               crc        u32
      1508           4               (padding)
    `
  with_tool(() => {
    expect run_on("--max-align {cap}", frame) == printed(expected)
  })
}

test "a file with no repair within the cap is refused" with scenarios {
  arguments = each("--max-align 4", "--emit --max-align 4")
  with_tool(() => {
    expect run_on(arguments, frame) == no_repair(no_room_in_frame)

    // Moving this pin wouldn't help, so it isn't named.
    expect run_on(arguments, frame + `record Slot { f: Frame at 4; }`)
      == no_repair(no_room_in_frame)
    expect run_on(arguments, `record Word { bits: u64; } record Slot { word: Word at 8; }`)
      == no_repair("Word is aligned to 8 as it's declared, but --max-align is 4")
  })
}

test "the last --max-align counts" with scenarios {
  records = `
    record Tag { t: u32; }
    record Word { bits: u64; }
    record Line align 64 { w: Word; }
    `
  with_tool(() => {
    expect run_on("--max-align 64 --max-align 4", records)
      == no_repair("Word is aligned to 8 as it's declared, but --max-align is 4")
  })
}

test "--max-align takes only a power of two up to 2^48, and not with --check" with scenarios {
  arguments = each(
    "--max-align 12",
    "--max-align 0",
    "--max-align -4",
    "--max-align 16.0",
    "--max-align x",
    "--max-align {1 << 49}",
    "--max-align 18446744073709551616",
    "--max-align=",
    "--max-align",
    "--max-align --emit",
    "--check --max-align 16",
    "--max-align {1 << 48} --check",
  )
  with_tool(() => {
    outcome = run_on(arguments, name_record)
    expect outcome.exit_code == 2 and outcome.stdout == ""
    expect outcome.stderr.contains("--max-align")
  })
}

test "a field that no longer fits between the pins is the only one to move" with scenarios {
  records = `
    record Page {
      tag: u8 at 0; data: u8[4001]; name: u8[301] protected; flag: u8;
      crc: u32 at 4304; seq: u32 at 4308; kind: u8 at 4312;
    }
    `
  expected = `
    record Page
    declared: 4316 bytes aligned to 4
    exposure: name can reach 1 byte of flag
    repaired: 4316 bytes aligned to 4 (+0)
    offset   was  size  cost  inner  field      type      bounds      notes
         0     0     1               tag        u8                    pinned
         1     1  4001               data       u8[4001]
      4002  4002   301     0         name       u8[301]   4002..4304
      4303           1               (padding)
      4304  4304     4               crc        u32                   pinned
      4308  4308     4               seq        u32                   pinned
      4312  4312     1               kind       u8                    pinned
      4313  4303     1               flag       u8
      4314           2               (padding)
    `
  with_tool(() => { expect run_on("", records) == printed(expected) })
}

test "a record of ten fields with pins grows by no more than it has to" with scenarios {
  input = `
    bounds mantissa 12;
    record Block {
      magic: u16 at 0; len: u16 at 2; version: u16 at 4; kind: u16 at 6;
      data: u8[53896]; key: u8[48211] protected; flag: u8;
      crc: u32 at 102128; seq: u32 at 102132; next: ptr at 102136;
    }
    `
  expected = `
    record Block
    declared: 102144 bytes aligned to 8
    exposure: key can reach 8 bytes of data, 1 byte of flag
    repaired: 102160 bytes aligned to 16 (+16)
    offset     was   size  cost  inner  field      type       bounds         notes
         0       0      2               magic      u16                       pinned
         2       2      2               len        u16                       pinned
         4       4      2               version    u16                       pinned
         6       6      2               kind       u16                       pinned
         8       8  53896               data       u8[53896]
     53904   53904  48211    16         key        u8[48211]  53904..102128
    102115             13               (padding)
    102128  102128      4               crc        u32                       pinned
    102132  102132      4               seq        u32                       pinned
    102136  102136      8               next       ptr                       pinned
    102144  102115      1               flag       u8
    102145             15               (padding)
    `
  with_tool(() => { expect run_command("", input) == printed(expected) })
}

// README.md gives this example.
test "ordered and at don't hold the fields of an inner record" with scenarios {
  records = `
    record Hdr { len: u16; body: u8[1001] protected; crc: u8; }
    record Wire ordered { h: Hdr at 0; }
    `
  expected = `
    record Hdr
    declared: 1004 bytes aligned to 2
    exposure: body can reach 2 bytes of len, 1 byte of crc, 2 bytes past the record
    repaired: 1008 bytes aligned to 4 (+4)
    offset   was  size  cost  inner  field      type      bounds   notes
         0     2  1001     4         body       u8[1001]  0..1004
      1001           3               (padding)
      1004     0     2               len        u16
      1006  1003     1               crc        u8
      1007           1               (padding)

    record Wire
    declared: 1004 bytes aligned to 2
    repaired: 1008 bytes aligned to 4 (+4)
    offset  was  size  cost  inner  field  type  bounds  notes
         0    0  1008            4  h      Hdr           pinned
    `
  with_tool(() => { expect run_on("", records) == printed(expected) })
}

test "a record that comes after every pin doesn't give way" with scenarios {
  records = `
    record Msg { id: u32 at 0; body: u8[2001] protected at 8; }
    record Log { text: u8[64000] protected; }
    record Frame ordered { tag: u32; msg: Msg; crc: u32 at 2020; log: Log; }
    record Disk { logs: Log[1000]; }
    `
  expected = `
    record Msg
    declared: 2012 bytes aligned to 4
    exposure: body can reach 4 bytes past the record
    repaired: 2016 bytes aligned to 4 (+4)
    offset  was  size  cost  inner  field      type      bounds   notes
         0    0     4               id         u32                pinned
         4          4               (padding)
         8    8  2001     4         body       u8[2001]  4..2016  pinned
      2009          7               (padding)

    record Log
    declared: 64000 bytes aligned to 1
    exposure: text can reach 255 bytes before the record, 255 bytes past the record
    repaired: 64000 bytes aligned to 256 (+0)
    offset  was   size  cost  inner  field  type       bounds  notes
         0    0  64000     0         text   u8[64000]  exact

    record Frame
    declared: 66024 bytes aligned to 4
    repaired: 66048 bytes aligned to 256 (+24)
    offset   was   size  cost  inner  field      type  bounds  notes
         0     0      4               tag        u32
         4     4   2016            0  msg        Msg
      2020  2020      4               crc        u32           pinned
      2024           24               (padding)
      2048  2024  64000           24  log        Log

    record Disk
    declared: 64000000 bytes aligned to 1
    repaired: 64000000 bytes aligned to 256 (+0)
    offset  was      size  cost  inner  field  type       bounds  notes
         0    0  64000000            0  logs   Log[1000]          stride 64000
    `
  with_tool(() => { expect run_on("", records) == printed(expected) })
}

test "a file isn't refused because a record after every pin can't give way" with scenarios {
  records = `
    record Msg { id: u32 at 0; body: u8[2001] protected at 8; }
    record Log { text: u8[64000] protected at 0; }
    record Frame ordered { tag: u32; msg: Msg; crc: u32 at 2020; log: Log; }
    record Disk { logs: Log[1000]; }
    `
  expected = `
    bounds mantissa 8;
    record Msg {
      id: u32 at 0;
      body: u8[2001] protected at 8;
      pad 7;
    }
    record Log align 256 {
      text: u8[64000] protected at 0;
    }
    record Frame ordered {
      tag: u32;
      msg: Msg;
      crc: u32 at 2020;
      log: Log;
    }
    record Disk {
      logs: Log[1000];
    }
    `
  with_tool(() => { expect run_on("--emit", "{records}\n") == printed(expected) })
}

// README.md gives this example.
test "the record in an ordered one's last pinned field gives way too" with scenarios {
  records = `
    record Msg { id: u32 at 0; body: u8[2001] protected at 8; }
    record Log { text: u8[64000] protected; }
    record Frame ordered { tag: u32; msg: Msg; crc: u32 at 2020; log: Log at 2048; }
    `
  expected = `
    bounds mantissa 8;
    record Msg {
      id: u32 at 0;
      body: u8[2001] protected at 8;
      pad 7;
    }
    record Log align 4 {
      pad 252;
      text: u8[64000] protected;
      pad 252;
    }
    record Frame ordered {
      tag: u32;
      msg: Msg;
      crc: u32 at 2020;
      log: Log at 2048;
    }
    `
  with_tool(() => { expect run_on("--emit", "{records}\n") == printed(expected) })
}

// Page's pin is only overrun once Msg has given way to Frame's, and then Head is in its way.
const tight_page = `
  record Msg { id: u8 at 0; body: u8[2001] protected at 8; }
  record Frame ordered { tag: u8; msg: Msg; crc: u8 at 2017; text: u8[301] protected; }
  record Head { a: u8; key: u8[1000] protected; n: u64; b: u8; }
  record Page ordered { head: Head; frame: Frame; end: u8 at 3343; }
  `

test "a record is reordered for a pin that's only overrun once another has given way"
    with scenarios {
  expected = `
    record Msg
    declared: 2009 bytes aligned to 1
    exposure: body can reach 7 bytes past the record
    repaired: 2016 bytes aligned to 1 (+7)
    offset  was  size  cost  inner  field      type      bounds   notes
         0    0     1               id         u8                 pinned
         1          7               (padding)
         8    8  2001     7         body       u8[2001]  1..2016  pinned
      2009          7               (padding)

    record Frame
    declared: 2319 bytes aligned to 1
    exposure: text can reach 1 byte of crc, 1 byte past the record
    repaired: 2320 bytes aligned to 2 (+1)
    offset   was  size  cost  inner  field      type     bounds      notes
         0     0     1               tag        u8
         1     1  2016            0  msg        Msg
      2017  2017     1               crc        u8                   pinned
      2018  2018   301     1         text       u8[301]  2018..2320
      2319           1               (padding)

    record Head
    declared: 1024 bytes aligned to 8
    exposure: key can reach 1 byte of a
    repaired: 1016 bytes aligned to 8 (-8)
    offset   was  size  cost  inner  field      type      bounds  notes
         0  1008     8               n          u64
         8     1  1000     0         key        u8[1000]  exact
      1008     0     1               a          u8
      1009  1016     1               b          u8
      1010           6               (padding)

    record Page
    declared: 3344 bytes aligned to 8
    repaired: 3344 bytes aligned to 8 (+0)
    offset   was  size  cost  inner  field      type   bounds  notes
         0     0  1016            0  head       Head
      1016  1024  2320            0  frame      Frame
      3336           7               (padding)
      3343  3343     1               end        u8             pinned
    `
  with_tool(() => { expect run_on("", tight_page) == printed(expected) })
}

test "a record is reordered for such a pin under a cap too" with scenarios {
  expected = `
    bounds mantissa 8;
    record Msg {
      id: u8 at 0;
      body: u8[2001] protected at 8;
      pad 7;
    }
    record Frame align 2 ordered {
      tag: u8;
      msg: Msg;
      crc: u8 at 2017;
      text: u8[301] protected;
    }
    record Head {
      n: u64;
      key: u8[1000] protected;
      a: u8;
      b: u8;
    }
    record Page ordered {
      head: Head;
      frame: Frame;
      end: u8 at 3343;
    }
    `
  with_tool(() => {
    expect run_on("--emit --max-align 8", "{tight_page}\n") == printed(expected)
  })
}

test "such a pin is still refused if the record in its way is ordered" with scenarios {
  records = tight_page.replace("record Head", "record Head ordered")
  with_tool(() => {
    expect run_on("", records)
      == no_repair("Page.end is pinned at 3343, but there's no room for it before 3344")
  })
}

test "the cap doesn't align records further for others that aren't tied to them" with scenarios {
  records = `
    record Key ordered { a: u8; big: u8[2001] protected; b: u8; pad 21; }
    record Tight ordered { tag: u8; key: Key; end: u8 at 2025; log: u8[4000] protected; rest: u8[16]; }
    record Ring ordered { a: u8; key: Key protected; b: u8[5]; }
    record Seal ordered { a: u8; big: u8[2001] protected; b: u8; pad 21; }
    record Box ordered { tag: u8; seal: Seal; end: u8 at 2025; }
    `
  expected = `
    record Key
    declared: 2024 bytes aligned to 1
    exposure: big can reach 6 bytes before the record, 1 byte of a, 1 byte of b
    repaired: 2020 bytes aligned to 4 (-4)
    offset   was  size  cost  inner  field      type      bounds   notes
         0     0     1               a          u8
         1           7               (padding)
         8     1  2001     0         big        u8[2001]  4..2016
      2009           7               (padding)
      2016  2002     1               b          u8
      2017           3               (padding)

    record Tight
    declared: 6042 bytes aligned to 1
    exposure: log can reach 14 bytes of key, 1 byte of end, 15 bytes of rest
    repaired: 6068 bytes aligned to 4 (+26)
    offset   was  size  cost  inner  field      type      bounds      notes
         0     0     1               tag        u8
         1           3               (padding)
         4     1  2020            2  key        Key
      2024           1               (padding)
      2025  2025     1               end        u8                    pinned
      2026          14               (padding)
      2040  2026  4000    24         log        u8[4000]  2028..6052
      6040          12               (padding)
      6052  6026    16               rest       u8[16]

    record Ring
    declared: 2030 bytes aligned to 1
    exposure: key can reach 6 bytes before the record, 1 byte of a, 5 bytes of b, 2 bytes past the record
    repaired: 2040 bytes aligned to 4 (+10)
    offset   was  size  cost  inner  field      type   bounds   notes
         0     0     1               a          u8
         1           7               (padding)
         8     1  2020     8      2  key        Key    4..2032
      2028           4               (padding)
      2032  2025     5               b          u8[5]
      2037           3               (padding)

    record Seal
    declared: 2024 bytes aligned to 1
    exposure: big can reach 6 bytes before the record, 1 byte of a, 1 byte of b
    repaired: 2017 bytes aligned to 1 (-7)
    offset   was  size  cost  inner  field      type      bounds   notes
         0     0     1               a          u8
         1           7               (padding)
         8     1  2001     0         big        u8[2001]  1..2016
      2009           7               (padding)
      2016  2002     1               b          u8

    record Box
    declared: 2026 bytes aligned to 1
    repaired: 2026 bytes aligned to 1 (+0)
    offset   was  size  cost  inner  field      type  bounds  notes
         0     0     1               tag        u8
         1     1  2017            0  seal       Seal
      2018           7               (padding)
      2025  2025     1               end        u8            pinned
    `
  with_tool(() => { expect run_on("--max-align 4", records) == printed(expected) })
}

test "--check lists the exposures, and exits with 1 if there are any" with scenarios {
  with_tool(() => {
    scenarios.write_file("packet", packet)
    expect run_command("--check packet") == printed(
      "Packet.payload can reach 2 bytes of length, 1 byte of secret, 2 bytes past the record",
      exit_code: 1,
    )
    expect run_on("--check", `record A align 2 { a: u32[1000] protected; }`)
      == printed("A.a can reach 12 bytes before the record, 12 bytes past the record", exit_code: 1)
    expect run_on("--check", `record A { a: u32[250] protected; }`) == CommandResult {}
  })
}

test "--check lists the exposures of every record, and judges an array as a whole" with scenarios {
  records = `
    record Packet { length: u16; payload: u8[1001] protected; secret: u8; }
    record Key { bytes: u8[255] protected; }
    record Pool { used: u8; keys: Key[4] protected; spare: u8[256] protected; }
    `
  expected = `
    Packet.payload can reach 2 bytes of length, 1 byte of secret, 2 bytes past the record
    Pool.keys can reach 6 bytes before the record, 1 byte of used, 7 bytes of spare
    Pool.spare can reach 1 byte of keys, 1 byte past the record
    `
  with_tool(() => {
    expect run_on("--check", records) == printed(expected, exit_code: 1)
  })
}

test "input that can't be used exits with 2" with scenarios {
  with_tool(() => {
    expect run_command("x") == refused(2, "\"x\": no such file or folder")
    scenarios.write_file("binary", [u8(0xff)])
    expect run_command("binary") == refused(2, "the input isn't UTF-8")
    expect run_on("", "record 7") == refused(2, "line 2, column 8: expected a record's name")
    expect run_on("", "record A \{ b: B; }\nrecord B \{ x: u8; }\n")
      == refused(2, "line 2, column 15: no type named B is declared before this record")
    expect run_on("", `record A { a: u32 at 2; }`)
      == refused(2, "A.a is pinned at 2, which isn't a multiple of its alignment, 4")
    expect run_on("", `record A { a: u32; b: u8 at 3; }`)
      == refused(2, "A.b is pinned at 3, but there's no room for it before 4")
    expect run_on("", `record A { a: u16[0x1000000000000]; }`)
      == refused(2, "A doesn't fit in 2^48 bytes")
  })
}

test "a reader that goes away ends the tool with 141" with scenarios {
  with_tool(() => {
    scenarios.write_file("packet", packet)
    process = start_command("packet")
    process.close_output()
    expect process.wait_for_exit(1m) == 141
  })
}
