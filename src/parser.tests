import ./helpers { eight_bit_bounds, parse }
import ./samples

fn error_in(text: Str) -> Text {
  _ = parse(text) catch e { return "{e.line}:{e.column}: {e.message}" }
  "no error"
}

// The records start on line 2.
fn error_in_records(text: Str) -> Text { error_in("{eight_bit_bounds}\n{text}") }

test "every part of the format" {
  text = `
    bounds mantissa 10 step 2;  # a comment
    record Row { at: u16; }
    record Grid align 0x40 ordered {
      rows: Row[3][4] at 16 protected;
      next: ptr protected at 0x100;
    }
    `
  expect parse(text) == Declarations {
    encoding: Encoding { mantissa: 10, step: 2 },
    records: [
      Record { name: "Row", fields: [Field { name: "at", element: :scalar(:u16) }] },
      Record {
        name: "Grid",
        fields: [
          Field {
            name: "rows",
            element: :record(0),
            dimensions: [3, 4],
            is_protected: true,
            pin: 16,
          },
          Field { name: "next", element: :scalar(:ptr), is_protected: true, pin: 256 },
        ],
        align: 64,
        is_ordered: true,
      },
    ],
  }
}

test "mistakes in the encoding" {
  expect error_in("") == `1:1: expected "bounds"`
  expect error_in("bounds mantissa {each(1, 49)};") == "1:17: expected a mantissa of 2 to 48 bits"
  expect error_in("bounds mantissa 8 step {each(0, 5)};") == "1:24: expected a step from 1 to 4"
}

test "mistakes in names" {
  expect error_in_records(`record A {}`) == "2:8: A has no fields"
  expect error_in_records(`record u8 { a: u8; }`) == "2:8: there's already a type named u8"
  expect error_in_records(`record A { a: u8; } record A`) == "2:28: there's already a type named A"
  expect error_in_records(`record A { a: u8; a: u8; }`) == "2:19: A already has a field named a"
  expect error_in_records(`record A { a: A; }`)
    == "2:15: no type named A is declared before this record"
  expect error_in_records(`record A { a: u8;`) == `2:18: expected a field's name or "}"`
}

test "mistakes in numbers" {
  count = each("0", "-1", "0x", "1k", "0x1000000000001", "99999999999999999999")
  expect error_in_records("record A \{ a: u8[{count}]; }")
    == "2:18: expected a count from 1 to 2^48"
  expect error_in_records(`record A align 12 {`) == "2:16: expected a power of two up to 2^48"
}

test "pads go anywhere among the fields, and a field or a record may still be named pad" {
  text = `
    bounds mantissa 8;
    record pad { pad 1; pad 0x10; pad # not one
      : u8; pad 2; }
    record B { a: pad; pad 3; b: u8; }
    `
  expect parse(text).records == [
    Record {
      name: "pad",
      fields: [Field { name: "pad", element: :scalar(:u8), pad_before: 17 }],
      pad_at_end: 2,
    },
    Record {
      name: "B",
      fields: [
        Field { name: "a", element: :record(0) },
        Field { name: "b", element: :scalar(:u8), pad_before: 3 },
      ],
    },
  ]
}

test "mistakes in pads" {
  count = each("", "0", "-1", "0x", "1k", "0x1000000000001", "99999999999999999999")
  expect error_in_records("record A \{ pad {count}; }") == "2:16: expected a count from 1 to 2^48"
  expect error_in_records(`record A { pad 1 a: u8; }`).starts_with("2:18: expected")
  expect error_in_records(`record A { pad 1; pad 2; }`) == "2:8: A has no fields"
  expect error_in_records(`record A { pad 0x1000000000000; pad 1; a: u8; }`)
    == "2:33: A doesn't fit in 2^48 bytes"
}

test "a field has one pin" {
  expect error_in_records(`record A { a: u8 at 1 at 2; }`).starts_with("2:23: expected")
}

test "a file may have a byte-order mark and CR LF" {
  expect parse("\u{feff}bounds mantissa 8; # note\r\nrecord A \{ a: u8; }\r\n").records.size == 1
}

test "a comment ends at a lone CR" {
  expect parse("bounds mantissa 8; # note\rrecord A \{ a: u8; }\r").records.size == 1
}

test "a file is read whole, and a mistake is on the same line, however its lines end" {
  scale = each(samples.Scale {}, samples.padded)
  (comment, ending) = (each("", " # note"), each("\n", "\r\n", "\r"))
  for seed in 0..200 {
    file = samples.declarations(u64(seed), has_pins: true, scale)
    lines = samples.source(file).lines().map(line => "{line}{comment}{ending}")
    expect parse(lines.join("")) == file
    expect error_in(lines.join("") + "?") == "{lines.size + 1}:1: expected \"record\""
  }
}

test "an outline says where a record, its body and its fields are, however lines end" {
  (mark, ending) = (each("", byte_order_mark), each("\n", "\r\n", "\r"))
  field = "a # é;{ending}: u8 ;"
  body = "{ending}pad 1; {field} b: u8;# }{ending}"
  record = "record A # \{{ending}align 1 \{{body}}"
  text = "bounds mantissa 8;{ending}{ending}record First \{ a: u8; } {record} # done"
  var outlines = List<Outline>()
  _ = parse_and_outline("{mark}{text}", outline => outlines.push(outline))
  [first, outline] = outlines else panic("there are two records")
  expect outline.has_align and not first.has_align
  expect ([outline.whole, outline.body] + outline.fields).map(at => "{text[at.start..at.end]}")
    == [record, body, field, "b: u8;"]
}
