import ./parser

fn declare(records: Str) -> Declarations { parser.parse("bounds mantissa 8; {records}") }

test "an array of records has the record's stride and alignment" {
  layouts = as_declared(declare(`record A { x: u32; y: u8; } record B { z: u8; a: A[2][5]; }`))
  expect layouts[0].size == 8
  expect layouts[1].size == 84 and layouts[1].align == 4 and layouts[1].places[1].offset == 4
}

test "an array that's too large is refused, even if its size overflows" {
  counts = each("[0x1000000000000]", "[0x100000000000][0x100000000000]")
  expect as_declared(declare("record A \{ x: u16{counts}; }")) fails Refusal {
    record: 0,
    misfit: :too_large,
  }
}
