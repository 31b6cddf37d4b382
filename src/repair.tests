import ./helpers { declare }
import ./refusal { Refusal }

// Describes the last record's repair, as in "a@0 b@4 size 8 align 4".
fn layout_in(records: Str) -> Text {
  declarations = declare(records)
  last = declarations.records.size - 1
  outcome = helpers.repair(declarations).layouts[last]
  fields = declarations.records[last].fields
  places = outcome.places.map(placed => "{fields[placed.member.field].name}@{placed.offset}")
  "{places.join(" ")} size {outcome.size} align {outcome.align}"
}

test "a protected field is aligned and padded to its granule" {
  expect layout_in(`record A ordered { a: u8; big: u8[1001] protected; b: u8[4]; }`)
    == "a@0 big@4 b@1008 size 1012 align 4"
}

test "a record isn't aligned to a granule where padding alone takes less room" {
  expect layout_in(`record A ordered { a: u8; big: u8[1001] protected; b: u8; }`)
    == "a@0 big@4 b@1008 size 1009 align 1"
}

test "a field that's safe already doesn't make its record grow when another is repaired" {
  fields = `big: u8[100001] protected at 1024; a: u8 at 102000; b: u8[301] protected;`
  expect layout_in("record A \{ {fields} c: u8 at 102400; }")
    == "big@1024 a@102000 b@102002 c@102400 size 102401 align 1"
}

test "padding can bring a field to the next granule" {
  expect layout_in(`record A { big: u8[1021] protected; b: u8; }`)
    == "big@0 b@1024 size 1032 align 8"
}

test "a field of an exact length needs only alignment" {
  expect layout_in(`record A { big: u8[1000] protected; b: u8[4]; }`)
    == "big@0 b@1000 size 1004 align 4"
}

test "a record that exposes nothing isn't changed, even if it's wasteful" {
  expect layout_in(`record A { a: u8; big: u64[125] protected; b: u8; }`)
    == "a@0 big@8 b@1008 size 1016 align 8"
  expect layout_in(`record A { a: u8; big: u8[1001] protected at 4; b: u8 at 1008; }`)
    == "a@0 big@4 b@1008 size 1009 align 1"
}

test "fields are reordered if that makes a smaller record" {
  expect layout_in(`record A { a: u8; big: u8[1001] protected; b: u8; }`)
    == "big@0 a@1004 b@1005 size 1008 align 4"
}

test "the order is kept if the record doesn't grow, or if no other is smaller" {
  expect layout_in(`record A { a: u8; big: u8[1001] protected; b: u64; c: u8; }`)
    == "a@0 big@4 b@1008 c@1016 size 1024 align 8"
  expect layout_in(`record A { a: u8[4]; big: u8[1001] protected; }`)
    == "a@0 big@4 size 1008 align 4"
}

test "fields are put in the order that wastes least around a pin" {
  expect layout_in(`record A { a: u8 at 0; big: u8[1000] protected; b: u8[7]; }`)
    == "a@0 b@1 big@8 size 1008 align 4"
}

test "a large field stays before its pin where some order has room for it" {
  fields = `tag: u8; data: u8[4000]; name: u8[301] protected; flag: u8; crc: u32 at 4304;`
  expect layout_in("record Page \{ {fields} a: u32; }").ends_with("size 4312 align 4")
  expect layout_in("record Page \{ {fields} a: u32; b: u32; }").ends_with("size 4316 align 4")
}

// README.md gives this example. Rewrite it there if the packing gets better.
test "a record of over ten fields is only packed, so a large field may move past a pin" {
  head = `tag: u8; data: u8[4000]; name: u8[301] protected; flag: u8; crc: u32 at 4304;`
  tail = `a: u32; b: u32; c: u32; d: u32; e: u32; f: u32;`
  page = "record Page \{ {head} {tail} }"
  expect layout_in(page).ends_with("size 8308 align 4")
  expect layout_in("record Tail \{ {tail} } " + page.replace(tail, "tail: Tail;"))
    .ends_with("size 4332 align 4")
  expect layout_in(page.replace("flag: u8;", "").replace("name:", "flag: u8; name:"))
    .ends_with("size 4332 align 4")
  expect layout_in(page.replace("u8[4000]", "u8[4000] at 1")).ends_with("size 4612 align 4")
}

test "an order is found even where packing the fields would overflow the address space" {
  half = 1 << 47
  fields = "tag: u8; data: u8[{half}]; name: u8[301] protected; flag: u8; crc: u32 at {half + 304};"
  expect layout_in("record A \{ {fields} a: u32; }").ends_with("size {half + 312} align 4")
}

test "a field that no longer fits before a pin moves past it, unless the record is ordered" {
  fields = `{ big: u8[1001] protected; a: u8; b: u8 at 1004; }`
  expect layout_in("record A {fields}") == "big@0 b@1004 a@1005 size 1008 align 4"
  expect layout_in("record A ordered {fields}") fails Refusal {
    record: 0,
    reason: :misfit(:pin_too_early(_, 1004, 1005)),
  }
}

test "a pinned field stays off its granule, and is padded on both sides" {
  fields = `{ a: u8; big: u8[1020] protected at 9; b: u8; }`
  expect layout_in("record A ordered {fields}") == "a@0 big@9 b@1036 size 1037 align 1"
  expect layout_in("record A {fields}") == "a@0 b@1 big@9 size 1032 align 8"
  expect layout_in(`record A { a: u8; big: u8[1020] protected at 9; b: u8[8]; }`)
    == "a@0 big@9 b@1032 size 1040 align 8"
}

test "an inner record's repair changes its stride, and the array's own granule" {
  records = `
    record A { big: u8[1001] protected; }
    record B ordered { x: u8; all: A[261] protected; y: u8; }
    `
  expect layout_in(records) == "x@0 all@2048 y@266136 size 266140 align 4"
  expect layout_in(records.replace("y: u8", "y: u8[2048]"))
    == "x@0 all@2048 y@264192 size 266240 align 2048"
}

test "a record that's pinned off its granule is padded in place of being aligned" {
  inner = `record A { big: u8[2000] protected; }`
  expect layout_in(inner) == "big@0 size 2000 align 8"
  expect layout_in(inner + `record B { x: u16; a: A at 2; }`) == "x@0 a@2 size 2014 align 2"
  expect layout_in(inner + `record B { a: A[2]; } record C { b: B at 12; }`)
    == "b@12 size 4028 align 4"
}

test "a holder loses its pads just when the record in it changes size or alignment" {
  holder = `record B { pad 8; a: A; pad 16; b: u8; pad 24; }`
  kept = `record A { a: u8; big: u8[1001] protected; b: u64; }`  // Only `big` moves.
  grown = `record A align 4 { big: u8[1001] protected; b: u8; }`
  aligned = `record A { big: u8[1000] protected; }`
  expect layout_in(kept + holder) == "a@8 b@1040 size 1072 align 8"
  expect layout_in(grown + holder) == "a@0 b@1008 size 1012 align 4"
  expect layout_in(aligned + holder) == "a@0 b@1000 size 1004 align 4"
}

test "pins that leave no room are refused" {
  expect layout_in(`record A { big: u8[1001] protected at 0; b: u8 at 1003; }`) fails Refusal {
    record: 0,
    reason: :misfit(:pin_too_early(_, 1003, 1004)),
  }

  expect layout_in(`record A { big: u8[0xffffffffffff] protected; b: u8; }`) fails Refusal {
    record: 0,
    reason: :misfit(:too_large),
  }
}
