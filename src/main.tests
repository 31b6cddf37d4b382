// The report, --check, and what the command does with its input and output. The files in cases/
// have a topic each, and emit.tests has --emit.
import server/scenarios { CommandResult, run_command, start_command }
import ./command { printed, refused, run_on, with_tool }

const packet = `
  bounds mantissa 8;
  record Packet { length: u16; payload: u8[1001] protected; secret: u8; }
  `

test "prints each record's exposures and its repaired layout" with scenarios {
  expected = `
    record Packet
    declared: 1004 bytes aligned to 2
    exposure: payload can reach 2 bytes of length, 1 byte of secret, 2 bytes past the record
    repaired: 1008 bytes aligned to 4 (+4)
    offset   was  size  cost  inner  field      type      bounds   notes
         0     2  1001     4         payload    u8[1001]  0..1004
      1001           3               (padding)
      1004     0     2               length     u16
      1006  1003     1               secret     u8
      1007           1               (padding)
    `
  with_tool(() => {
    scenarios.write_file("packet", packet)
    expect run_command("packet") == printed(expected)
    expect run_command("", input: packet) == printed(expected)
  })
}

const readme: [u8] = embed "../README.md"
const router: [u8] = embed "../examples/router.txt"

fn is_in_readme(text: Str) -> Bool {
  readme.contains(text.lines().map(line => if line == "" { "" } else { "    {line}" }).join("\n"))
}

test "README.md's first example runs as it's shown" with scenarios {
  with_tool(() => {
    scenarios.write_file("router.txt", router)
    outcome = run_command("router.txt")
    expect outcome.exit_code == 0 and outcome.stdout.starts_with("record Packet")
    expect is_in_readme(router.utf8_lossy()) and is_in_readme(outcome.stdout)
  })
}

test "shows strides, pins, exact bounds and the costs of inner records" with scenarios {
  records = `
    record Id { key: u8[16] protected; }
    record Row { cells: u8[301] protected; }
    record Sheet { ids: Id[2] at 0; rows: Row[2]; }
    `
  expected = `
    record Id
    declared: 16 bytes aligned to 1
    repaired: no change
    offset  was  size  cost  inner  field  type    bounds  notes
         0    0    16     0         key    u8[16]  exact

    record Row
    declared: 301 bytes aligned to 1
    exposure: cells can reach 1 byte before the record, 1 byte past the record
    repaired: 302 bytes aligned to 2 (+1)
    offset  was  size  cost  inner  field      type     bounds  notes
         0    0   301     1         cells      u8[301]  0..302
       301          1               (padding)

    record Sheet
    declared: 634 bytes aligned to 1
    repaired: 636 bytes aligned to 2 (+2)
    offset  was  size  cost  inner  field  type    bounds  notes
         0    0    32            0  ids    Id[2]           pinned, stride 16
        32   32   604            2  rows   Row[2]          stride 302 (was 301)
    `
  with_tool(() => { expect run_on("", records) == printed(expected) })
}

test "an encoding's step makes the granules coarser" with scenarios {
  input = `
    bounds mantissa 8 step 4;
    record Tile { id: u8; cells: u8[3][100] protected; crc: u32; }
    `
  expected = `
    record Tile
    declared: 308 bytes aligned to 4
    exposure: cells can reach 12 bytes before the record, 1 byte of id, 4 bytes of crc, 8 bytes past the record
    repaired: 320 bytes aligned to 16 (+12)
    offset  was  size  cost  inner  field      type        bounds  notes
         0    1   300    12         cells      u8[3][100]  0..304
       300          4               (padding)
       304  304     4               crc        u32
       308    0     1               id         u8
       309         11               (padding)
    `
  with_tool(() => { expect run_command("", input) == printed(expected) })
}

test "growth is shown under the field that grew, and not the one that shrank" with scenarios {
  records = `
    record Grows { big: u8[3000] protected; }
    record Shrinks { a: u8; x: u64; b: u8; y: u64; c: u8; big: u8[1007] protected; }
    record Both ordered { g: Grows; s: Shrinks; end: u64[2] at 4040; }
    `
  expected = `
    record Grows
    declared: 3000 bytes aligned to 1
    exposure: big can reach 15 bytes before the record, 15 bytes past the record
    repaired: 3008 bytes aligned to 16 (+8)
    offset  was  size  cost  inner  field      type      bounds   notes
         0    0  3000     8         big        u8[3000]  0..3008
      3000          8               (padding)

    record Shrinks
    declared: 1040 bytes aligned to 8
    exposure: big can reach 1 byte of c
    repaired: 1032 bytes aligned to 8 (-8)
    offset  was  size  cost  inner  field      type      bounds    notes
         0    8     8               x          u64
         8   24     8               y          u64
        16   33  1007     0         big        u8[1007]  16..1024
      1023          1               (padding)
      1024    0     1               a          u8
      1025   16     1               b          u8
      1026   32     1               c          u8
      1027          5               (padding)

    record Both
    declared: 4056 bytes aligned to 8
    repaired: 4064 bytes aligned to 16 (+8)
    offset   was  size  cost  inner  field      type     bounds  notes
         0     0  3008            8  g          Grows
      3008  3000  1032            0  s          Shrinks
      4040  4040    16               end        u64[2]           pinned
      4056           8               (padding)
    `
  with_tool(() => { expect run_on("", records) == printed(expected) })
}

test "--check lists the exposures, and exits with 1 if there are any" with scenarios {
  with_tool(() => {
    scenarios.write_file("packet", packet)
    expect run_command("--check packet") == printed(
      "Packet.payload can reach 2 bytes of length, 1 byte of secret, 2 bytes past the record",
      exit_code: 1,
    )
    expect run_on("--check", `record A align 2 { a: u32[1000] protected; }`)
      == printed("A.a can reach 12 bytes before the record, 12 bytes past the record", exit_code: 1)
    expect run_on("--check", `record A { a: u32[250] protected; }`) == CommandResult {}
  })
}

test "--check lists the exposures of every record, and judges an array as a whole" with scenarios {
  records = `
    record Packet { length: u16; payload: u8[1001] protected; secret: u8; }
    record Key { bytes: u8[255] protected; }
    record Pool { used: u8; keys: Key[4] protected; spare: u8[256] protected; }
    `
  expected = `
    Packet.payload can reach 2 bytes of length, 1 byte of secret, 2 bytes past the record
    Pool.keys can reach 6 bytes before the record, 1 byte of used, 7 bytes of spare
    Pool.spare can reach 1 byte of keys, 1 byte past the record
    `
  with_tool(() => {
    expect run_on("--check", records) == printed(expected, exit_code: 1)
  })
}

test "input that can't be used exits with 2" with scenarios {
  with_tool(() => {
    expect run_command("x") == refused(2, "\"x\": no such file or folder")
    scenarios.write_file("binary", [u8(0xff)])
    expect run_command("binary") == refused(2, "the input isn't UTF-8")
    expect run_on("", "record 7") == refused(2, "line 2, column 8: expected a record's name")
    expect run_on("", "record A \{ b: B; }\nrecord B \{ x: u8; }\n")
      == refused(2, "line 2, column 15: no type named B is declared before this record")
    expect run_on("", `record A { a: u32 at 2; }`)
      == refused(2, "A.a is pinned at 2, which isn't a multiple of its alignment, 4")
    expect run_on("", `record A { a: u32; b: u8 at 3; }`)
      == refused(2, "A.b is pinned at 3, but there's no room for it before 4")
    expect run_on("", `record A { a: u16[0x1000000000000]; }`)
      == refused(2, "A doesn't fit in 2^48 bytes")
  })
}

test "a reader that goes away ends the tool with 141" with scenarios {
  with_tool(() => {
    scenarios.write_file("packet", packet)
    process = start_command("packet")
    process.close_output()
    expect process.wait_for_exit(1m) == 141
  })
}
