// The outside pin that a refusal names, when another record keeps a repair from its alignment.
import server/scenarios
import /src/command { no_repair, printed, run_on, with_tool }

pub const frame = `record Frame { body: u8[1500] protected at 0; crc: u32; }`
pub const no_room_in_frame = "Frame.body is pinned at 0, but there's no room for it before 4"

test "a refusal names the outside pin that keeps the record from being aligned" with scenarios {
  with_tool(() => {
    expect run_on("", frame + `record Slot { len: u32 at 0; f: Frame at 4; }`) == no_repair(
      "{no_room_in_frame}; Slot.f is pinned at 4, which keeps Frame from being aligned to 8"
    )
  })
}

test "an outside pin holds a record down through other records and arrays" with scenarios {
  holders = `record Mid { frames: Frame[2]; } record Slot { len: u32 at 0; m: Mid at 0xc; }`
  with_tool(() => {
    expect run_on("", frame + holders) == no_repair(
      "{no_room_in_frame}; Slot.m is pinned at 12, which keeps Frame from being aligned to 8"
    )
  })
}

test "the record that's held down may be one inside the refused record" with scenarios {
  records = `
    record A { big: u8[1000] protected; }
    record B { a: A at 0; b: u8 at 1000; }
    record C { a: A at 1; }
    `
  with_tool(() => {
    expect run_on("", records) == no_repair(
      "B.b is pinned at 1000, but there's no room for it before 1006; "
        + "C.a is pinned at 1, which keeps A from being aligned to 4"
    )
  })
}

test "of the pins that hold a record down, the first that allows least is named" with scenarios {
  records = `
    record Tag { t: u8; }
    record A { big: u8[1500] protected at 0; tag: Tag; }
    record B { tag: Tag at 1; a: A at 4; }
    record C { a: A at 6; }
    record D { a: A at 2; }
    `
  with_tool(() => {
    expect run_on("", records) == no_repair(
      "A.big is pinned at 0, but there's no room for it before 6; "
        + "C.a is pinned at 6, which keeps A from being aligned to 8"
    )
  })
}

test "no outside pin is named for a record that's refused on its own too" with scenarios {
  hopeless = `record Frame { body: u8[1500] protected at 0; crc: u32 at 1500; }`
  with_tool(() => {
    expect run_on("", hopeless + `record Slot { len: u32 at 0; f: Frame at 8; }`)
      == no_repair("Frame.crc is pinned at 1500, but there's no room for it before 1504")
    expect run_on("", hopeless + `record Slot { len: u32 at 0; f: Frame at 4; }`)
      == no_repair(no_room_in_frame)
  })
}

test "the file is repaired once the outside pin allows the alignment" with scenarios {
  expected = `
    record Frame
    declared: 1504 bytes aligned to 4
    exposure: body can reach 4 bytes before the record, 4 bytes of crc
    repaired: 1512 bytes aligned to 8 (+8)
    offset   was  size  cost  inner  field      type      bounds   notes
         0     0  1500     8         body       u8[1500]  0..1504  pinned
      1500           4               (padding)
      1504  1500     4               crc        u32
      1508           4               (padding)

    record Slot
    declared: 1512 bytes aligned to 4
    repaired: 1520 bytes aligned to 8 (+8)
    offset  was  size  cost  inner  field      type   bounds  notes
         0    0     4               len        u32            pinned
         4          4               (padding)
         8    8  1512            8  f          Frame          pinned
    `
  with_tool(() => {
    expect run_on("", frame + `record Slot { len: u32 at 0; f: Frame at 8; }`) == printed(expected)
  })
}
