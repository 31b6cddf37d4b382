import ./audit { Sketch }
import ./helpers { declare, parse, repair, repair_or_none, shapes_in, sketch_repair }
import ./plan
import ./records { Field }
import ./samples
import ./search

// R0 is aligned to 8 by itself, which would put its end at 40.
const tight = `
  bounds mantissa 2 step 3;
  record R0 { f0: u8[17] protected at 9; }
  record R1 ordered { f0: u16; f1: R0; f2: u16[2] at 38; }
  `

test "an inner record is aligned less where that makes room before a pin" {
  expect shapes_in(parse(tight)) == [(32, 4), (44, 4)]
  audit.expect_sound(parse(tight), sketch_repair(parse(tight)))
}

test "an inner record that didn't grow is reordered where that makes room before a pin" {
  inner = `record A { a: u8; big: u8[1001] protected; b: u64; c: u8; }`
  holder = `record B ordered { big: u8[1001] protected; x: u8[7]; a: A; y: u8 at 2032; }`
  expect shapes_in(declare(inner)) == [(1024, 8)]
  expect shapes_in(declare(inner + holder)) == [(1016, 8), (2040, 8)]
}

test "an inner record takes its smallest order to fit between its holder's pins" {
  file = declare(`
    record A { a: u8 at 0; big: u8[1000] protected; b: u8[7]; }
    record B { a: A at 0; b: u8 at 1008; }
    `)
  audit.expect_sound(file, sketch_repair(file))
}

test "a wider inner record's orders are searched too, to fit between its holder's pins" {
  file = declare(`
    record A { a: u8 at 0; big: u8[1000] protected; b: u8[7]; c: u32; d: u32; e: u32; f: u32; }
    record B { a: A at 0; b: u8 at 1024; }
    `)
  expect search.has_repair(file)
  audit.expect_sound(file, sketch_repair(file))
}

// README.md gives this example. Q has to be aligned to 4, and P can't be aligned less than 8.
test "the records in a pin's way are aligned less together, even if that refuses the file" {
  file = parse(`
    bounds mantissa 2 step 3;
    record P { key: u8[8] protected at 0; }
    record Q { key: u8[17] protected at 9; }
    record R ordered { p: P; tag: u16; q: Q; end: u16 at 46; }
    `)
  expect search.has_repair(file) and repair_or_none(file) is none
}

test "records that aren't in the way keep their alignment" {
  others = `
    record Free { f0: u8[17] protected at 9; }
    record Holder { f0: R0 at 0; f1: u8 at 32; f2: Free; }
    `
  expect shapes_in(parse("{tight} {others}"))[2] == (32, 8)
}

test "a record after the last pin still gives way to a pin further out, or in another holder" {
  records = `
    record Msg { id: u32 at 0; body: u8[2001] protected at 8; }
    record Log { id: u32 at 0; text: u8[2001] protected at 8; }
    record Frame ordered { tag: u32; msg: Msg; crc: u32 at 2020; log: Log; }
    `
  expect shapes_in(declare(records))[1] == (2016, 8)

  holder = each(
    `record Wire ordered { tag: u32; frame: Frame; end: u8 at 4044; }`,
    `record Disk ordered { tag: u32; log: Log; end: u8 at 2020; }`,
  )
  expect shapes_in(declare(records + holder))[1] == (2016, 4)
}

// Frame loses its pad once it's repaired, and only its declared size would overrun `end`.
test "no record gives way to a pin further out that the repair meets" {
  records = `
    record Msg { id: u32 at 0; body: u8[2001] protected at 8; }
    record Log { text: u8[64000] protected; }
    record Frame ordered { tag: u32; msg: Msg; crc: u32 at 2020; log: Log; pad 1000; }
    record Key { big: u8[2001] protected; }
    `
  wire = `record Wire ordered { key: Key; frame: Frame; end: u8 at 69028; }`
  expect shapes_in(declare(records + wire))[..4] == shapes_in(declare(records))
}

test "the records in an ordered one give way to the end of the address space" {
  expect shapes_in(declare(`
    record A { a: u8; big: u8[1001] protected; b: u64; c: u8; }
    record Key { big: u8[1001] protected; }
    record All ordered { all: A[0x3fffffffff]; key: Key; rest: u8[23]; }
    `))[0]
    == (1016, 8)
}

test "a refusal names the record that has no repair, and not an earlier one that has" {
  hopeless = `record R2 ordered { f0: u8; f1: R0; f2: u8 at 27; }`
  expect shapes_in(parse("{tight} {hopeless}")) fails Refusal { record: 2, .. }
}

test "a record that holds a small one is refused just when the search finds no safe layout" {
  is_ordered = each(false, true)
  var refusals = 0, rescues = 0
  for seed in 0..4000 {
    var file = samples.declarations(u64(seed), has_pins: seed % 2 == 0, scale: samples.tiny)
    file.records.truncate(1)
    file.records[0].is_ordered = is_ordered
    if not audit.exposes(file, audit.as_in_c(file), 0) { continue }
    inner = audit.as_in_c(file)[0]
    for slack in 0..24 {
      with_holder = held(file, inner, seed, slack)
      layouts = sketch_repair(with_holder) catch _ {
        expect not search.has_repair(with_holder)
        refusals += 1
        continue
      }

      expect search.has_repair(with_holder)
      audit.expect_sound(with_holder, layouts)
      if is_tightened(with_holder) { rescues += 1 }
    }
  }

  expect refusals > 500 and rescues > 100
}

// Adds a record that holds the first, and has `slack` bytes to spare before a pin. The seed picks
// how it's held.
fn held(file: Declarations, inner: Sketch, seed: Int, slack: Int) -> Declarations {
  (lead, count, is_pinned) = (1 + seed % 7, 1 + seed / 2 % 2, seed % 3 == 0)
  start = lead.round_up(inner.align)
  fields: List<Field> = [
    Field { name: "lead", element: :scalar(:u8), dimensions: [lead] },
    Field {
      name: "inner",
      element: :record(0),
      dimensions: [count],
      is_protected: seed % 5 == 0,
      pin: if is_pinned { start } else { none },
    },
    Field { name: "last", element: :scalar(:u8), pin: start + count * inner.size + slack },
  ]

  holder = Record { name: "Holder", fields, is_ordered: not is_pinned }
  Declarations { ..file, records: file.records + [holder] }
}

fn is_tightened(file: Declarations) -> Bool {
  declared = plan.as_declared(file)
  start = limits.for_pins(file.records)
  settle(file, declared, start).limits != start
}

// Returns a record of one protected array that's pinned at 0 or not at all, and its repair.
fn tail_for(file: Declarations, seed: Int) -> (Record, plan.Repairs) {
  text = Field {
    name: "text",
    element: :scalar(:u8),
    dimensions: [1 + seed % 97],
    is_protected: true,
    pin: if seed % 3 == 0 { 0 } else { none },
  }

  alone = Declarations { ..file, records: [Record { name: "Tail", fields: [text] }] }
  (alone.records[0], repair(alone))
}

test "a field after an ordered record's last pin changes nothing but that record" {
  var tight_files = 0
  for seed in 0..10_000 {
    file = samples.tight_pins(u64(seed))
    before = repair(file) catch _ { continue }
    if is_tightened(file) { tight_files += 1 }

    // Nothing holds the last record, so there's no pin further out.
    last = file.records.size - 1
    (tail, alone) = tail_for(file, seed)
    var longer = copy file
    longer.records.insert(last, tail)
    longer.records[last + 1].fields.push(Field { name: "tail", element: :record(last) })

    after = repair(longer)
    expect after.layouts[..=last] == copy before.layouts[..last] + alone.layouts
    expect after.costs[..=last] == copy before.costs[..last] + alone.costs
  }

  expect tight_files > 400
}

// Adds an ordered record that holds each of the others, and then ends with a byte. That's pinned
// where it falls if they have these layouts, or where it's declared if that's later.
fn with_outer_pin(take file: Declarations, layouts: [Sketch]) -> Declarations {
  fields = List.filled_by(layouts.size, at => Field { name: "f{at}", element: :record(at) })
  var declared_end = 0, end = 0
  for at, declared in audit.as_in_c(file) {
    declared_end = declared_end.round_up(declared.align) + declared.size
    end = end.round_up(layouts[at].align) + layouts[at].size
  }

  last = Field { name: "end", element: :scalar(:u8), pin: max(declared_end, end) }
  file.records.push(Record { name: "Outer", fields: fields + [last], is_ordered: true })
  file
}

test "a pin further out changes no record, if the repair meets it anyway" {
  var tight_files = 0
  for seed in 0..10_000 {
    file = samples.tight_pins(u64(seed))
    before = sketch_repair(file) catch _ { continue }
    if is_tightened(file) { tight_files += 1 }
    expect sketch_repair(with_outer_pin(file, before))[..before.size] == before
  }

  expect tight_files > 400
}

test "a record is made its smallest for a pin further out, whatever has to give way first" {
  var rescues = 0
  for seed in 0..20_000 {
    var file = samples.tight_pins(u64(seed))
    file.records.push(samples.wasteful(u64(seed)))
    head = file.records.size - 1
    var layouts = sketch_repair(file) catch _ { continue }
    if layouts[head] == audit.as_in_c(file)[head] or not is_tightened(file) { continue }

    // Of two that are equally small, this takes the one that's aligned further.
    shapes = search.safe_shapes(file, layouts, head)
    smallest = shapes.min_by(shape => (shape.size, -shape.align)) else panic("it has a repair")
    roomy = with_outer_pin(file, layouts)
    layouts[head] = smallest
    cramped = with_outer_pin(file, layouts)
    if cramped == roomy { continue }

    rescues += 1
    expect Sketch { ..sketch_repair(cramped)[head], places: [] } == smallest
  }

  expect rescues > 100
}
