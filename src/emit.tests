// These tests run the real main on a simulated machine.
import server/scenarios { CommandResult, run_command }
import ./audit { Sketch }
import ./command { with_tool }
import ./helpers { parse }
import ./printout { Section }
import ./samples
import ./untidy { WrittenRecord }

// What's emitted also has to pass --check, and to come back unchanged if it's emitted again.
fn expect_emitted(input: Str, output: Str, arguments: Str = "--emit") {
  expect run_command(arguments, input) == CommandResult { stdout: output }
  expect run_command("--check", input: output) == CommandResult {}
  expect run_command(arguments, input: output) == CommandResult { stdout: output }
}

test "a file is printed with its repairs and its comments, and isn't written" with scenarios {
  router = `
    # The router's queues
    bounds mantissa 8;

    record Packet { # on the wire
      # bytes in use
      length:  u16;
      payload: u8[1001] protected;   # from the peer

      secret:  u8;
    }

    # One for each port
    record Queue {
      magic:   u32 at 0;
      packets: Packet[60] protected;
      key:     u8[32] protected;
      next:    ptr;
      # more to come
    }
    `
  expected = `
    # The router's queues
    bounds mantissa 8;

    record Packet align 4 { # on the wire
      payload: u8[1001] protected; # from the peer
      pad 3;
      # bytes in use
      length:  u16;
      secret:  u8;
    }

    # One for each port
    record Queue align 256 {
      magic:   u32 at 0;
      next:    ptr;
      key:     u8[32] protected;
      pad 208;
      packets: Packet[60] protected;
      # more to come
    }
    `
  with_tool(() => {
    scenarios.write_file("router.txt", "{router}\n")
    expect run_command("--emit router.txt") == CommandResult { stdout: "{expected}\n" }
    expect scenarios.read_file("router.txt") == "{router}\n"
    expect_emitted("{router}\n", "{expected}\n")
  })
}

test "unchanged records are copied, and new lines end as the first does" with scenarios {
  input = `
    bounds mantissa 8;
    record Tag { t: u8;  u: u32; }  # kept
    record Dma ordered align 2 { ctl: u16 at 0x0; buf: u8[0x7d1] protected; tag: Tag; end: u32 at 0x900; } # ring
    record Two { d: Dma[2]; }
    `
  expected = `
    bounds mantissa 8;
    record Tag { t: u8;  u: u32; }  # kept
    record Dma align 4 ordered {
      ctl: u16 at 0x0;
      pad 6;
      buf: u8[0x7d1] protected;
      pad 7;
      tag: Tag;
      end: u32 at 0x900;
    } # ring
    record Two { d: Dma[2]; }
    `
  (mark, ending) = (each("", "\u{feff}"), each("\n", "\r\n", "\r"))
  with_tool(() => {
    expect_emitted("{mark}{input.replace("\n", ending)}", "{mark}{expected.replace("\n", ending)}")
  })
}

test "a rewritten record's comments end at a lone CR" with scenarios {
  start = "\u{feff}bounds mantissa 8;\r"
  with_tool(
    () => expect_emitted(
      "{start}record A \{ # old\r  big: u8[1001] protected; # data\r  n: u8;\r}\r",
      "{start}record A align 4 \{ # old\r  big: u8[1001] protected; # data\r  pad 3;\r  n: u8;\r}\r",
    )
  )
}

test "stale pads are replaced, and their comments are kept" with scenarios {
  input = `
    bounds mantissa 8;
    record Packet align 4 {
      payload: u8[1005] protected;
      pad 1; # was enough
      length: u16;
      secret: u8;
    }
    record Blob { big: u8[1000] protected; }
    record Odd { tag: u8; pad 0x2; blob: Blob at 5; pad 40; }
    `
  expected = `
    bounds mantissa 8;
    record Packet align 4 {
      payload: u8[1005] protected;
      pad 3;
      # was enough
      length: u16;
      secret: u8;
    }
    record Blob {
      pad 3;
      big: u8[1000] protected;
      pad 3;
    }
    record Odd {
      tag: u8;
      blob: Blob at 5;
    }
    `
  with_tool(() => expect_emitted("{input}\n", "{expected}\n"))
}

test "a comment in a field stays there, and any other goes above the next field" with scenarios {
  input = `
    bounds mantissa 8;
    record # one {
      A # two
    {# three
      pad # four
        1; # five
      a # six ;
          : u8;# seven } # still seven
      # eight
      pad: u8[1001] protected; z: u8; pad 1; # nine
    }
    `
  expected = `
    bounds mantissa 8;
    record A align 4 { # three
      # eight
      pad: u8[1001] protected;
      pad 3;
      # one {
      # two
      # four
      # five
      a # six ;
          : u8; # seven } # still seven
      z: u8;
      # nine
    }
    `
  with_tool(() => expect_emitted(input, expected))
}

test "an align is written if one was declared, even where the types give as much" with scenarios {
  (declared, written) = each(("", ""), ("align 1 ", "align 8 "), ("align 0x10 ", "align 16 "))
  with_tool(
    () => expect_emitted(
      "bounds mantissa 8; record A {declared}\{ a: u8; b: u8[1001] protected; c: u64; }",
      "bounds mantissa 8; record A {written}\{\n"
        + "  a: u8;\n  pad 3;\n  b: u8[1001] protected;\n  c: u64;\n}",
    )
  )
}

test "a holder is rewritten if the record in it is only aligned further" with scenarios {
  input = `
    bounds mantissa 8;
    record A { big: u8[1000] protected; }
    record B { a: A; b: u64; }
    record C { pad 8; b: B; }
    `
  expected = `
    bounds mantissa 8;
    record A align 4 {
      big: u8[1000] protected;
    }
    record B {
      a: A;
      b: u64;
    }
    record C { pad 8; b: B; }
    `
  with_tool(() => expect_emitted(input, expected))
}

test "refusals and bad input get the report's messages and exit codes" with scenarios {
  frame = `record Frame { body: u8[1500] protected at 0; crc: u32; }`
  (records, exit_code, named) = each(
    (frame + `record Slot { len: u32 at 0; f: Frame at 4; }`, 1, "Slot.f"),
    (`record Regs { ctl: u32; pad 8; irq: u32 at 8; }`, 2, "Regs.irq"),
    (`record Empty { pad 8; }`, 2, "Empty has no fields"),
  )
  input = "bounds mantissa 8;\n{records}"
  with_tool(() => {
    outcome = run_command("--emit", input)
    expect outcome == run_command("", input)
    expect outcome.exit_code == exit_code
      and outcome.stdout == ""
      and outcome.stderr.contains(named)
  })
}

test "--emit can't be used with --check" with scenarios {
  input = each("bounds mantissa 8;", "bounds mantissa 8;\nrecord A \{ x: u8; }\n")
  with_tool(() => {
    outcome = run_command(each("--emit --check", "--check --emit"), input)
    expect outcome.exit_code == 2 and outcome.stdout == ""
    expect outcome.stderr.contains("--check and --emit can't be used together")
  })
}

test "the capped layouts are emitted, and the cap isn't" with scenarios {
  log = `
    bounds mantissa 8;
    # from the heap
    record Log ordered {
      count: u32;
      text: u8[16000] protected; # one line each
      seal: u32;
    }
    `
  expected = `
    bounds mantissa 8;
    # from the heap
    record Log align 16 ordered {
      count: u32;
      pad 60;
      text: u8[16000] protected; # one line each
      pad 48;
      seal: u32;
    }
    `
  with_tool(() => expect_emitted("{log}\n", "{expected}\n", "--emit --max-align 16"))
}

test "an untidy file is emitted as the model says, and declares what was reported" with scenarios {
  scale = each(samples.Scale {}, samples.padded)
  var kept = 0, rewritten = 0, refused = 0
  with_tool(() => {
    for seed in 0..600 {
      var drawn = samples.declarations(u64(seed), has_pins: seed % 2 == 0, scale)
      if seed % 3 == 0 {
        drawn.records[0].name = "pad"
        drawn.records[0].fields[0].name = "pad"
      }

      written = untidy.write(drawn, u64(seed))
      reported = run_command("", input: written.text)
      if reported.exit_code == 1 {
        expect run_command("--emit", input: written.text) == reported
        refused += 1
        continue
      }

      sections = printout.sections(reported.stdout)
      var expected = copy written.text
      for at, record in reverse written.records {
        if sections[at].summary.has("repaired: no change") {
          kept += 1
          continue
        }

        rewritten += 1
        lines = expected_lines(drawn, sections, at, record).join(expected_ending(written.text))
        expected = "{expected[..record.start]}{lines}{expected[record.end..]}"
      }

      expect_emitted(written.text, expected)
      expect_declares(parse(expected), drawn, sections)
    }
  })

  expect kept > 200 and rewritten > 400 and refused > 10
}

// The new file has to give each field and record what the report did, with nothing lost or added.
fn expect_declares(new_file: Declarations, old_file: Declarations, sections: [Section]) {
  expect new_file.encoding == old_file.encoding and new_file.records.size == old_file.records.size
  for at, sketch in audit.as_in_c(new_file) {
    (new_record, old_record) = (new_file.records[at], old_file.records[at])
    expect sketch.size == sections[at].size and sketch.align == sections[at].align
    expect sketch.places.map(
      place => ("{new_record.fields[place.field].name}", place.offset, place.size)
    ) == field_rows(sections[at]).map(row => ("{row.field}", row.offset, row.size))
    expect new_record.name == old_record.name and new_record.is_ordered == old_record.is_ordered
    expect without_pads(new_record) == without_pads(old_record)
  }
}

fn field_rows(section: Section) -> List<printout.Row> {
  section.rows.filter(row => row.field != "(padding)")
}

fn without_pads(record: Record) -> List<records.Field> {
  record.fields
    .map(field => records.Field { ..field, pad_before: 0 })
    .sorted_by(field => field.name[..])
}

fn expected_ending(text: Str) -> Text {
  for at, byte in text.bytes {
    if byte == '\n' { break }
    if byte == '\r' {
      return if text.get(at + 1) == '\n' { "\r\n" } else { "\r" }
    }
  }

  "\n"
}

// Rewrites a record from the words of NOTES.md, going by the rows of its report.
fn expected_lines(
  drawn: Declarations,
  sections: [Section],
  at: Size,
  written: WrittenRecord,
) -> List<Text> {
  (record, section) = (drawn.records[at], sections[at])
  shapes = sections.map(each => Sketch { size: each.size, align: each.align, places: [] })
  var heading = "record {record.name}"
  if written.has_align
      or record.fields.all(field => audit.shape_of(field, shapes).1 < section.align) {
    heading.add(" align {section.align}")
  }

  if record.is_ordered { heading.add(" ordered") }
  var lines: List<Text> = ["{heading} \{{comment_after(written, 0)}"], end = 0
  for row in field_rows(section) {
    number = record.fields.find_where(field => field.name == row.field) else panic("no such field")
    field = record.fields[number]
    if field.pin is none and end.round_up(audit.shape_of(field, shapes).1) != row.offset {
      lines.push("  pad {row.offset - end};")
    }

    lines.append(comment_lines(written, number))
    lines.push("  {written.fields[number]}{comment_after(written, number + 1)}")
    end = row.offset + row.size
  }

  if end.round_up(section.align) != section.size { lines.push("  pad {section.size - end};") }
  lines + comment_lines(written, record.fields.size) + ["}"]
}

fn comment_after(written: WrittenRecord, fields_above: Size) -> Text {
  written.comments
    .filter(comment => comment.fields_above == fields_above and comment.is_straight_after)
    .map(comment => " {comment.text}")
    .join("")
}

fn comment_lines(written: WrittenRecord, fields_above: Size) -> List<Text> {
  written.comments
    .filter(comment => comment.fields_above == fields_above and not comment.is_straight_after)
    .map(comment => "  {comment.text}")
}
