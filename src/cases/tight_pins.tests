// Which inner records give way when a repair would overrun a pin.
import server/scenarios
import /src/command { no_repair, printed, run_on, with_tool }

test "a record that comes after every pin doesn't give way" with scenarios {
  records = `
    record Msg { id: u32 at 0; body: u8[2001] protected at 8; }
    record Log { text: u8[64000] protected; }
    record Frame ordered { tag: u32; msg: Msg; crc: u32 at 2020; log: Log; }
    record Disk { logs: Log[1000]; }
    `
  expected = `
    record Msg
    declared: 2012 bytes aligned to 4
    exposure: body can reach 4 bytes past the record
    repaired: 2016 bytes aligned to 4 (+4)
    offset  was  size  cost  inner  field      type      bounds   notes
         0    0     4               id         u32                pinned
         4          4               (padding)
         8    8  2001     4         body       u8[2001]  4..2016  pinned
      2009          7               (padding)

    record Log
    declared: 64000 bytes aligned to 1
    exposure: text can reach 255 bytes before the record, 255 bytes past the record
    repaired: 64000 bytes aligned to 256 (+0)
    offset  was   size  cost  inner  field  type       bounds  notes
         0    0  64000     0         text   u8[64000]  exact

    record Frame
    declared: 66024 bytes aligned to 4
    repaired: 66048 bytes aligned to 256 (+24)
    offset   was   size  cost  inner  field      type  bounds  notes
         0     0      4               tag        u32
         4     4   2016            0  msg        Msg
      2020  2020      4               crc        u32           pinned
      2024           24               (padding)
      2048  2024  64000           24  log        Log

    record Disk
    declared: 64000000 bytes aligned to 1
    repaired: 64000000 bytes aligned to 256 (+0)
    offset  was      size  cost  inner  field  type       bounds  notes
         0    0  64000000            0  logs   Log[1000]          stride 64000
    `
  with_tool(() => { expect run_on("", records) == printed(expected) })
}

test "a record after every pin keeps the alignment that its own pin needs" with scenarios {
  records = `
    record Msg { id: u32 at 0; body: u8[2001] protected at 8; }
    record Log { text: u8[64000] protected at 0; }
    record Frame ordered { tag: u32; msg: Msg; crc: u32 at 2020; log: Log; }
    record Disk { logs: Log[1000]; }
    `
  expected = `
    bounds mantissa 8;
    record Msg {
      id: u32 at 0;
      body: u8[2001] protected at 8;
      pad 7;
    }
    record Log align 256 {
      text: u8[64000] protected at 0;
    }
    record Frame ordered {
      tag: u32;
      msg: Msg;
      crc: u32 at 2020;
      log: Log;
    }
    record Disk {
      logs: Log[1000];
    }
    `
  with_tool(() => { expect run_on("--emit", "{records}\n") == printed(expected) })
}

// README.md gives this example.
test "the record in an ordered one's last pinned field gives way too" with scenarios {
  records = `
    record Msg { id: u32 at 0; body: u8[2001] protected at 8; }
    record Log { text: u8[64000] protected; }
    record Frame ordered { tag: u32; msg: Msg; crc: u32 at 2020; log: Log at 2048; }
    `
  expected = `
    bounds mantissa 8;
    record Msg {
      id: u32 at 0;
      body: u8[2001] protected at 8;
      pad 7;
    }
    record Log align 4 {
      pad 252;
      text: u8[64000] protected;
      pad 252;
    }
    record Frame ordered {
      tag: u32;
      msg: Msg;
      crc: u32 at 2020;
      log: Log at 2048;
    }
    `
  with_tool(() => { expect run_on("--emit", "{records}\n") == printed(expected) })
}

// Page's pin is only overrun once Msg has given way to Frame's, and then Head is in its way.
const tight_page = `
  record Msg { id: u8 at 0; body: u8[2001] protected at 8; }
  record Frame ordered { tag: u8; msg: Msg; crc: u8 at 2017; text: u8[301] protected; }
  record Head { a: u8; key: u8[1000] protected; n: u64; b: u8; }
  record Page ordered { head: Head; frame: Frame; end: u8 at 3343; }
  `

test "a record is reordered for a pin that's only overrun once another has given way"
    with scenarios {
  expected = `
    record Msg
    declared: 2009 bytes aligned to 1
    exposure: body can reach 7 bytes past the record
    repaired: 2016 bytes aligned to 1 (+7)
    offset  was  size  cost  inner  field      type      bounds   notes
         0    0     1               id         u8                 pinned
         1          7               (padding)
         8    8  2001     7         body       u8[2001]  1..2016  pinned
      2009          7               (padding)

    record Frame
    declared: 2319 bytes aligned to 1
    exposure: text can reach 1 byte of crc, 1 byte past the record
    repaired: 2320 bytes aligned to 2 (+1)
    offset   was  size  cost  inner  field      type     bounds      notes
         0     0     1               tag        u8
         1     1  2016            0  msg        Msg
      2017  2017     1               crc        u8                   pinned
      2018  2018   301     1         text       u8[301]  2018..2320
      2319           1               (padding)

    record Head
    declared: 1024 bytes aligned to 8
    exposure: key can reach 1 byte of a
    repaired: 1016 bytes aligned to 8 (-8)
    offset   was  size  cost  inner  field      type      bounds  notes
         0  1008     8               n          u64
         8     1  1000     0         key        u8[1000]  exact
      1008     0     1               a          u8
      1009  1016     1               b          u8
      1010           6               (padding)

    record Page
    declared: 3344 bytes aligned to 8
    repaired: 3344 bytes aligned to 8 (+0)
    offset   was  size  cost  inner  field      type   bounds  notes
         0     0  1016            0  head       Head
      1016  1024  2320            0  frame      Frame
      3336           7               (padding)
      3343  3343     1               end        u8             pinned
    `
  with_tool(() => { expect run_on("", tight_page) == printed(expected) })
}

test "a record is reordered for a pin further out under a cap too" with scenarios {
  expected = `
    bounds mantissa 8;
    record Msg {
      id: u8 at 0;
      body: u8[2001] protected at 8;
      pad 7;
    }
    record Frame align 2 ordered {
      tag: u8;
      msg: Msg;
      crc: u8 at 2017;
      text: u8[301] protected;
    }
    record Head {
      n: u64;
      key: u8[1000] protected;
      a: u8;
      b: u8;
    }
    record Page ordered {
      head: Head;
      frame: Frame;
      end: u8 at 3343;
    }
    `
  with_tool(() => {
    expect run_on("--emit --max-align 8", "{tight_page}\n") == printed(expected)
  })
}

test "an ordered record isn't reordered for a pin further out, so the file is refused"
    with scenarios {
  records = tight_page.replace("record Head", "record Head ordered")
  with_tool(() => {
    expect run_on("", records)
      == no_repair("Page.end is pinned at 3343, but there's no room for it before 3344")
  })
}
