// How a record's fields are placed around its own pins.
import server/scenarios { run_command }
import /src/command { printed, refused, run_on, with_tool }

test "a field that no longer fits between the pins is the only one to move" with scenarios {
  records = `
    record Page {
      tag: u8 at 0; data: u8[4001]; name: u8[301] protected; flag: u8;
      crc: u32 at 4304; seq: u32 at 4308; kind: u8 at 4312;
    }
    `
  expected = `
    record Page
    declared: 4316 bytes aligned to 4
    exposure: name can reach 1 byte of flag
    repaired: 4316 bytes aligned to 4 (+0)
    offset   was  size  cost  inner  field      type      bounds      notes
         0     0     1               tag        u8                    pinned
         1     1  4001               data       u8[4001]
      4002  4002   301     0         name       u8[301]   4002..4304
      4303           1               (padding)
      4304  4304     4               crc        u32                   pinned
      4308  4308     4               seq        u32                   pinned
      4312  4312     1               kind       u8                    pinned
      4313  4303     1               flag       u8
      4314           2               (padding)
    `
  with_tool(() => { expect run_on("", records) == printed(expected) })
}

test "a record of ten fields with pins grows by no more than it has to" with scenarios {
  input = `
    bounds mantissa 12;
    record Block {
      magic: u16 at 0; len: u16 at 2; version: u16 at 4; kind: u16 at 6;
      data: u8[53896]; key: u8[48211] protected; flag: u8;
      crc: u32 at 102128; seq: u32 at 102132; next: ptr at 102136;
    }
    `
  expected = `
    record Block
    declared: 102144 bytes aligned to 8
    exposure: key can reach 8 bytes of data, 1 byte of flag
    repaired: 102160 bytes aligned to 16 (+16)
    offset     was   size  cost  inner  field      type       bounds         notes
         0       0      2               magic      u16                       pinned
         2       2      2               len        u16                       pinned
         4       4      2               version    u16                       pinned
         6       6      2               kind       u16                       pinned
         8       8  53896               data       u8[53896]
     53904   53904  48211    16         key        u8[48211]  53904..102128
    102115             13               (padding)
    102128  102128      4               crc        u32                       pinned
    102132  102132      4               seq        u32                       pinned
    102136  102136      8               next       ptr                       pinned
    102144  102115      1               flag       u8
    102145             15               (padding)
    `
  with_tool(() => { expect run_command("", input) == printed(expected) })
}

// README.md gives this example.
test "ordered and at don't hold the fields of an inner record" with scenarios {
  records = `
    record Hdr { len: u16; body: u8[1001] protected; crc: u8; }
    record Wire ordered { h: Hdr at 0; }
    `
  expected = `
    record Hdr
    declared: 1004 bytes aligned to 2
    exposure: body can reach 2 bytes of len, 1 byte of crc, 2 bytes past the record
    repaired: 1008 bytes aligned to 4 (+4)
    offset   was  size  cost  inner  field      type      bounds   notes
         0     2  1001     4         body       u8[1001]  0..1004
      1001           3               (padding)
      1004     0     2               len        u16
      1006  1003     1               crc        u8
      1007           1               (padding)

    record Wire
    declared: 1004 bytes aligned to 2
    repaired: 1008 bytes aligned to 4 (+4)
    offset  was  size  cost  inner  field  type  bounds  notes
         0    0  1008            4  h      Hdr           pinned
    `
  with_tool(() => { expect run_on("", records) == printed(expected) })
}

test "a record that can't be repaired exits with 1, and prints no layout" with scenarios {
  with_tool(() => {
    expect run_on("", `record A { a: u8; } record B { a: u8[1001] protected at 0; b: u8 at 1001; }`)
      == refused(
        1,
        "found no repair: B.b is pinned at 1001, but there's no room for it before 1004",
      )
  })
}
