// Pads that are written in the file.
import server/scenarios { CommandResult }
import /src/command { printed, refused, run_on, with_tool }

test "a record with nothing to repair keeps its pads, and each gap is one row" with scenarios {
  records = `
    record Packet align 4 { payload: u8[1001] protected; pad 1; pad 0x2; length: u16; pad: u8; }
    record Slack { pad 5; a: u32; pad 9; }
    `
  expected = `
    record Packet
    declared: 1008 bytes aligned to 4
    repaired: no change
    offset   was  size  cost  inner  field      type      bounds   notes
         0     0  1001     0         payload    u8[1001]  0..1004
      1001           3               (padding)
      1004  1004     2               length     u16
      1006  1006     1               pad        u8
      1007           1               (padding)

    record Slack
    declared: 24 bytes aligned to 4
    repaired: no change
    offset  was  size  cost  inner  field      type  bounds  notes
         0          8               (padding)
         8    8     4               a          u32
        12         12               (padding)
    `
  with_tool(() => { expect run_on("", records) == printed(expected) })
}

test "a repaired record loses its pads, and grows from its size with them" with scenarios {
  records = `
    record Log ordered { pad 2; text: u8[1005] protected; pad 1; n: u16; }
    record Roomy { n: u16; text: u8[1005] protected; pad 40; }
    `
  expected = `
    record Log
    declared: 1010 bytes aligned to 2
    exposure: text can reach 2 bytes of n
    repaired: 1012 bytes aligned to 4 (+2)
    offset   was  size  cost  inner  field      type      bounds   notes
         0     2  1005     2         text       u8[1005]  0..1008
      1005           3               (padding)
      1008  1008     2               n          u16
      1010           2               (padding)

    record Roomy
    declared: 1048 bytes aligned to 2
    exposure: text can reach 2 bytes of n
    repaired: 1012 bytes aligned to 4 (-36)
    offset  was  size  cost  inner  field      type      bounds   notes
         0    0     2               n          u16
         2          2               (padding)
         4    2  1005     0         text       u8[1005]  4..1012
      1009          3               (padding)
    `
  with_tool(() => { expect run_on("", records) == printed(expected) })
}

test "a pad may not run past a pin, or past the address space" with scenarios {
  with_tool(() => {
    expect run_on("", `record Regs { ctl: u32; pad 8; irq: u32 at 8; }`)
      == refused(2, "Regs.irq is pinned at 8, but there's no room for it before 12")
    expect run_on("--check", `record Regs { ctl: u32; pad 4; irq: u32 at 8; }`) == CommandResult {}
    expect run_on("--check", `record A { a: u8; pad 0xffffffffffff; }`) == CommandResult {}
    for fields in ["a: u8; pad 0x1000000000000;", "pad 0x1000000000000; a: u8;"] {
      expect run_on("", "record A \{ {fields} }") == refused(2, "A doesn't fit in 2^48 bytes")
    }
  })
}
