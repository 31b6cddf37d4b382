// Tests the cap on alignment. Its model is what a user did before there was one: add a holder that
// pins each record at the cap, and delete it from the result.
import ./audit
import ./bounds
import ./helpers { declare, parse, repair, repair_or_none, sketch_repair }
import ./plan { Repairs }
import ./records { Field, Record }
import ./samples
import ./search

fn aligns_in(records: Str, cap: Alignment) -> List<Int> {
  repair(declare(records), cap).layouts.map(laid_out => Int(laid_out.align))
}

// Repairs the file with no cap, but with these records pinned at `pin` in holders of their own.
fn repair_pinned(take file: Declarations, is_pinned: [Bool], pin: Alignment) -> Repairs? {
  for at in 0..is_pinned.size {
    if not is_pinned[at] { continue }
    held = Field { name: "held", element: :record(at), pin }
    file.records.push(Record { name: "Holder{at}", fields: [held] })
  }

  // A pin that's off a record's declared alignment is bad input, where a cap is a refusal.
  _ = plan.as_declared(file) catch _ { return none }
  var repairs = try repair_or_none(file)
  repairs.layouts.truncate(is_pinned.size)
  repairs.costs.truncate(is_pinned.size)
  repairs
}

fn modeled(file: Declarations, cap: Alignment) -> Repairs? {
  var whole = Repairs { layouts: [], costs: [] }
  for at in 0..file.records.size {
    group = tied_to(file, at)
    repairs = try modeled_group(samples.only(file, group), cap)
    position = group.count(other => other < at)
    whole.layouts.push(repairs.layouts[position])
    whole.costs.push(repairs.costs[position])
  }

  whole
}

// Returns the record and those that are tied to it, in the order of the file.
fn tied_to(file: Declarations, record: Size) -> List<Size> {
  var tied = Set.of([record])
  for _ in file.records {
    for at, holder in file.records {
      for field in holder.fields {
        :record(inner) = field.element else continue
        if tied.has(at) or tied.has(inner) { tied.extend([at, inner]) }
      }
    }
  }

  tied.keys().sorted()
}

fn modeled_group(file: Declarations, cap: Alignment) -> Repairs? {
  if repair_or_none(file) is some(free)
      and repair_pinned(file, free.layouts.map(one => one.align > cap), cap) is some(pinned)
      and pinned.layouts.all(one => one.align <= cap) {
    return pinned
  }

  repair_pinned(file, file.records.map(_ => true), cap)
}

test "records above the cap get the layouts and the costs that they would if they were pinned" {
  cap = each(1, 2, 4, 8, 16)
  var changed = 0
  for seed in 0..4000 {
    ring = samples.ring(u64(seed))
    expect repair_or_none(ring, cap) == modeled(ring, cap)
    file = samples.mixed(u64(seed))
    capped = repair_or_none(file, cap)
    expect capped == modeled(file, cap)
    if capped is not none and capped != repair_or_none(file) { changed += 1 }
  }

  expect changed > 100
}

test "a capped repair is safe and within the cap, and aligns none of the drawn records further" {
  cap = each(1, 2, 4, 8, 16)
  var repairs = 0
  for seed in 0..3000 {
    file = samples.mixed(u64(seed))
    layouts = sketch_repair(file, cap) catch _ { continue }
    audit.expect_sound(file, layouts)
    free = repair_or_none(file)
    repairs += 1
    for at, sketch in layouts {
      expect sketch.align <= cap
      if free is some(uncapped) { expect sketch.align <= uncapped.layouts[at].align }
    }
  }

  expect repairs > 200
}

test "a single record is refused just when the search finds no safe layout within the cap" {
  cap = each(1, 2, 4, 8, 16)
  var refusals = 0
  for seed in 0..3000 {
    var file = samples.declarations(u64(seed), has_pins: true, scale: samples.tiny_padded)
    file.records.truncate(1)
    is_refused = repair_or_none(file, cap) is none
    expect is_refused == search.safe_shapes(file, [], 0).all(shape => shape.align > cap)
    if is_refused and repair_or_none(file) is not none { refusals += 1 }
  }

  expect refusals > 100
}

test "a record that's above the cap as declared is refused, whether or not it exposes anything" {
  fields = each(`{ a: u8; b: u64; }`, `align 8 { a: u8; }`, `align 8 { a: u8[3000] protected; }`)
  hopeless = `record Hopeless { a: u8[1001] protected at 0; b: u8 at 1001; }`
  expect aligns_in("{hopeless} record A {fields} record B \{ a: A; }", 4) fails Refusal {
    record: 1,
    reason: :above_cap(8, 4),
  }

  expect aligns_in("record A {fields}", 8) == [8]
}

// With no cap, Key gives way to the pin at 2025 by being as small as it can. If it were limited to
// 4 from the start, it would fit at 4.
const key = `record Key ordered { a: u8; big: u8[2001] protected; b: u8; pad 21; }`
const tight_fields = `tag: u8; key: Key; end: u8 at 2025;`

test "a record that's below the cap isn't aligned further, even if another record is capped" {
  records = "{key} record Tight ordered \{ {tight_fields} }"
  page = `record Page { data: u8[4000] protected; }`
  expect aligns_in(records + page, 16) == [1, 1, 16]
  expect aligns_in(records + page, 4) == [1, 1, 4]
}

const tight_log = "record Tight ordered \{ {tight_fields} log: u8[4000] protected; rest: u8[16]; }"

test "a capped record gets its pinned layout, even if one inside it then needn't give way" {
  expect aligns_in(key + tight_log, 16) == [1, 16]
  expect aligns_in(key + tight_log, 4) == [4, 4]
}

test "a record that only rises above the cap once others are capped is capped too" {
  records = "{key} {tight_log} " + `record Ring ordered { a: u8; key: Key protected; b: u8[5]; }`
  expect aligns_in(records, 16) == [1, 16, 1]
  expect aligns_in(records + `record Holder { tight: Tight at 4; }`, 16) == [4, 4, 8, 4]
  expect aligns_in(records, 4) == [4, 4, 4]
}

// While it's half repaired, Outer is smallest when it's aligned to more than 16.
test "a cap that the repair already meets moves no cost" {
  file = parse(`
    bounds mantissa 2 step 2;
    record Inner { a: u16 at 8; b: u32[4] protected; }
    record Outer {
      pad 5; a: u8[9] protected; b: Inner; c: Inner[2] protected at 48; d: u8[18] protected;
    }
    `)
  free = repair(file)
  expect repair(file, 16) == free
  expect repair_pinned(file, [true, true], 16)?.costs != free.costs
}
