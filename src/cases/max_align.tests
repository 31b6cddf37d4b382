// The cap that --max-align puts on alignment.
import server/scenarios { run_command }
import /src/command { no_repair, printed, run_on, with_tool }
import ./outside_pins { frame, no_room_in_frame }

test "--max-align pads a record in place of aligning it further" with scenarios {
  router = `
    bounds mantissa 8;

    record Packet {
      length:  u16;
      payload: u8[1001] protected;
      secret:  u8;
    }

    record Queue {
      magic:   u32 at 0;
      packets: Packet[60] protected;
      key:     u8[32] protected;
      next:    ptr;
    }
    `
  expected = `
    record Packet
    declared: 1004 bytes aligned to 2
    exposure: payload can reach 2 bytes of length, 1 byte of secret, 2 bytes past the record
    repaired: 1008 bytes aligned to 4 (+4)
    offset   was  size  cost  inner  field      type      bounds   notes
         0     2  1001     4         payload    u8[1001]  0..1004
      1001           3               (padding)
      1004     0     2               length     u16
      1006  1003     1               secret     u8
      1007           1               (padding)

    record Queue
    declared: 60288 bytes aligned to 8
    exposure: packets can reach 248 bytes before the record, 4 bytes of magic, 32 bytes of key, 8 bytes of next, 208 bytes past the record
    repaired: 61008 bytes aligned to 16 (+720)
    offset    was   size  cost  inner  field      type        bounds     notes
         0      0      4               magic      u32                    pinned
         4             4               (padding)
         8  60280      8               next       ptr
        16           240               (padding)
       256      4  60480   480    240  packets    Packet[60]  16..60976  stride 1008 (was 1004)
     60736           240               (padding)
     60976  60244     32     0         key        u8[32]      exact
    `
  with_tool(() => {
    scenarios.write_file("router.txt", router)
    expect run_command("--max-align 16 router.txt") == printed(expected)
  })
}

const name_record = `record Name { tag: u8; text: u8[1001] protected; }`

test "a cap of 1 pads a protected field for any address" with scenarios {
  expected = `
    record Name
    declared: 1002 bytes aligned to 1
    exposure: text can reach 2 bytes before the record, 1 byte of tag, 3 bytes past the record
    repaired: 1008 bytes aligned to 1 (+6)
    offset  was  size  cost  inner  field      type      bounds   notes
         0    0     1               tag        u8
         1          3               (padding)
         4    1  1001     6         text       u8[1001]  1..1008
      1005          3               (padding)
    `
  with_tool(() => {
    expect run_on("--max-align 1", name_record) == printed(expected)
  })
}

test "a capped record's padding is paid for in every element" with scenarios {
  records = `
    record Page { data: u8[4000] protected; }
    record Pool { used: u16; pages: Page[3]; }
    `
  expected = `
    record Page
    declared: 4000 bytes aligned to 1
    exposure: data can reach 15 bytes before the record, 15 bytes past the record
    repaired: 4024 bytes aligned to 4 (+24)
    offset  was  size  cost  inner  field      type      bounds   notes
         0         12               (padding)
        12    0  4000    24         data       u8[4000]  0..4024
      4012         12               (padding)

    record Pool
    declared: 12002 bytes aligned to 2
    repaired: 12076 bytes aligned to 4 (+74)
    offset  was   size  cost  inner  field      type     bounds  notes
         0    0      2               used       u16
         2           2               (padding)
         4    2  12072           74  pages      Page[3]          stride 4024 (was 4000)
    `
  with_tool(() => { expect run_on("--max-align 4", records) == printed(expected) })
}

test "the cap is only a ceiling" with scenarios {
  cap = each(8, 4096, 1 << 48)
  expected = `
    record Frame
    declared: 1504 bytes aligned to 4
    exposure: body can reach 4 bytes before the record, 4 bytes of crc
    repaired: 1512 bytes aligned to 8 (+8)
    offset   was  size  cost  inner  field      type      bounds   notes
         0     0  1500     8         body       u8[1500]  0..1504  pinned
      1500           4               (padding)
      1504  1500     4               crc        u32
      1508           4               (padding)
    `
  with_tool(() => {
    expect run_on("--max-align {cap}", frame) == printed(expected)
  })
}

test "the cap doesn't align records further for others that aren't tied to them" with scenarios {
  records = `
    record Key ordered { a: u8; big: u8[2001] protected; b: u8; pad 21; }
    record Tight ordered { tag: u8; key: Key; end: u8 at 2025; log: u8[4000] protected; rest: u8[16]; }
    record Ring ordered { a: u8; key: Key protected; b: u8[5]; }
    record Seal ordered { a: u8; big: u8[2001] protected; b: u8; pad 21; }
    record Box ordered { tag: u8; seal: Seal; end: u8 at 2025; }
    `
  expected = `
    record Key
    declared: 2024 bytes aligned to 1
    exposure: big can reach 6 bytes before the record, 1 byte of a, 1 byte of b
    repaired: 2020 bytes aligned to 4 (-4)
    offset   was  size  cost  inner  field      type      bounds   notes
         0     0     1               a          u8
         1           7               (padding)
         8     1  2001     0         big        u8[2001]  4..2016
      2009           7               (padding)
      2016  2002     1               b          u8
      2017           3               (padding)

    record Tight
    declared: 6042 bytes aligned to 1
    exposure: log can reach 14 bytes of key, 1 byte of end, 15 bytes of rest
    repaired: 6068 bytes aligned to 4 (+26)
    offset   was  size  cost  inner  field      type      bounds      notes
         0     0     1               tag        u8
         1           3               (padding)
         4     1  2020            2  key        Key
      2024           1               (padding)
      2025  2025     1               end        u8                    pinned
      2026          14               (padding)
      2040  2026  4000    24         log        u8[4000]  2028..6052
      6040          12               (padding)
      6052  6026    16               rest       u8[16]

    record Ring
    declared: 2030 bytes aligned to 1
    exposure: key can reach 6 bytes before the record, 1 byte of a, 5 bytes of b, 2 bytes past the record
    repaired: 2040 bytes aligned to 4 (+10)
    offset   was  size  cost  inner  field      type   bounds   notes
         0     0     1               a          u8
         1           7               (padding)
         8     1  2020     8      2  key        Key    4..2032
      2028           4               (padding)
      2032  2025     5               b          u8[5]
      2037           3               (padding)

    record Seal
    declared: 2024 bytes aligned to 1
    exposure: big can reach 6 bytes before the record, 1 byte of a, 1 byte of b
    repaired: 2017 bytes aligned to 1 (-7)
    offset   was  size  cost  inner  field      type      bounds   notes
         0     0     1               a          u8
         1           7               (padding)
         8     1  2001     0         big        u8[2001]  1..2016
      2009           7               (padding)
      2016  2002     1               b          u8

    record Box
    declared: 2026 bytes aligned to 1
    repaired: 2026 bytes aligned to 1 (+0)
    offset   was  size  cost  inner  field      type  bounds  notes
         0     0     1               tag        u8
         1     1  2017            0  seal       Seal
      2018           7               (padding)
      2025  2025     1               end        u8            pinned
    `
  with_tool(() => { expect run_on("--max-align 4", records) == printed(expected) })
}

test "a file with no repair within the cap is refused" with scenarios {
  arguments = each("--max-align 4", "--emit --max-align 4")
  with_tool(() => {
    expect run_on(arguments, frame) == no_repair(no_room_in_frame)

    // Moving this pin wouldn't help, so it isn't named.
    expect run_on(arguments, frame + `record Slot { f: Frame at 4; }`)
      == no_repair(no_room_in_frame)
    expect run_on(arguments, `record Word { bits: u64; } record Slot { word: Word at 8; }`)
      == no_repair("Word is aligned to 8 as it's declared, but --max-align is 4")
  })
}

test "the last --max-align counts" with scenarios {
  records = `
    record Tag { t: u32; }
    record Word { bits: u64; }
    record Line align 64 { w: Word; }
    `
  with_tool(() => {
    expect run_on("--max-align 64 --max-align 4", records)
      == no_repair("Word is aligned to 8 as it's declared, but --max-align is 4")
  })
}

test "--max-align takes only a power of two up to 2^48, and not with --check" with scenarios {
  arguments = each(
    "--max-align 12",
    "--max-align 0",
    "--max-align -4",
    "--max-align 16.0",
    "--max-align x",
    "--max-align {1 << 49}",
    "--max-align 18446744073709551616",
    "--max-align=",
    "--max-align",
    "--max-align --emit",
    "--check --max-align 16",
    "--max-align {1 << 48} --check",
  )
  with_tool(() => {
    outcome = run_on(arguments, name_record)
    expect outcome.exit_code == 2 and outcome.stdout == ""
    expect outcome.stderr.contains("--max-align")
  })
}
