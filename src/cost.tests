import ./audit { Sketch }
import ./helpers { declare, repair }
import ./limits
import ./members
import ./plan
import ./records { Declarations }
import ./samples
import ./search

// Returns the last record's costs, as pairs of own and inner.
fn costs_in(records: Str) -> List<(Int, Int)> {
  costs = repair(declare(records)).costs
  costs[costs.size - 1].map(cost => (Int(cost.own), Int(cost.inner)))
}

test "each exposed field pays for what it adds" {
  expect costs_in(`record A { a: u8[1001] protected; b: u8[2003] protected; c: u8[4]; }`)
    == [(4, 0), (4, 0), (0, 0)]  // It grows from 3008 to 3012, and then to 2008 + 1004 + 4.
}

test "a repair that fits in padding that was there anyway is free" {
  expect costs_in(`record A { a: u8; big: u8[1001] protected; b: u64; }`)
    == [(0, 0), (0, 0), (0, 0)]
}

test "an exact field isn't charged when another's repair shifts it" {
  fields = `a: u8; big: u8[1001] protected; b: u8[6]; exact: u64[250] protected;`
  expect costs_in("record A ordered \{ {fields} }") == [(0, 0), (8, 0), (0, 0), (0, 0)]
}

test "an inner record's cost is paid in every element" {
  expect costs_in(`record A { big: u8[1001] protected; } record B { all: A[100] protected; }`)
    == [(464, 300)]
}

test "inner records are charged in the order declared, so the first takes any spare room" {
  inner = `record A { big: u8[301] protected; }`
  expect costs_in(inner + `record B { a: u64; first: A; second: A; b: u8[5]; }`)
    == [(0, 0), (0, 0), (0, 8), (0, 0)]
}

test "a safe field that needs a larger granule once its inner record grows pays for that too" {
  inner = `record A { big: u8[301] protected; rest: u8[209]; }`  // It grows from 510 to 512.
  expect costs_in(inner + `record B align 2 { a: A protected; big: u8[301] protected; b: u8[5]; }`)
    == [(0, 4), (0, 0), (0, 0)]
}

test "a field pays only for what the record's pads didn't already cover" {
  expect costs_in(`record A { a: u8[1001] protected; b: u8[2003] protected; c: u8[4]; pad 6; }`)
    == [(0, 0), (2, 0), (0, 0)]  // It's declared with 3014 bytes, and then needs 3012 and 3016.
  expect costs_in(`record A { big: u8[1001] protected; } record B { pad 100; all: A[100]; }`)
    == [(0, 200)]
}

test "a field pays for the one that it pushes past a pin" {
  expect costs_in(`record A { big: u8[1001] protected; a: u8[99]; b: u32 at 1100; }`)
    == [(100, 0), (0, 0), (0, 0)]
}

test "costs add up to the growth, and a field that was exact has no cost or padding of its own" {
  scale = each(samples.Scale {}, samples.padded)
  var exact_fields = 0
  for seed in 0..2000 {
    file = samples.declarations(u64(seed), has_pins: seed % 2 == 0, scale)
    declared = plan.as_declared(file)
    repairs = repair(file) catch _ { continue }
    for at, costs in repairs.costs {
      expect costs.sum(cost => cost.own + cost.inner)
        == max(0, repairs.layouts[at].size - declared[at].size)
      for field, placed in declared[at].places {
        if not placed.member.is_protected {
          expect costs[field].own == 0
        } else if is_exact(file, declared[at], placed) {
          exact_fields += 1
          expect costs[field].own == 0
          if file.records[at].fields[field].element is :scalar(_) {
            now = repairs.layouts[at].places.first_where(other => other.member.field == field)
            expect now is some(moved) and is_exact(file, repairs.layouts[at], moved)
          }
        }
      }
    }
  }

  expect exact_fields > 1000
}

test "an exposed field pays what protecting it adds to the smallest safe layout" {
  scale = each(samples.tiny, samples.tiny_padded)
  is_ordered = each(false, true)
  var charged = 0
  for seed in 0..10_000 {
    var file = samples.declarations(u64(seed), has_pins: seed % 2 == 0, scale)
    file.records.truncate(1)
    file.records[0].is_ordered = is_ordered
    costs = repair(file).costs[0] catch _ { continue }
    declared = audit.as_in_c(file)

    // This starts with only the fields protected that expose nothing, and then adds the rest.
    exposed = declared[0].places.map(place => place.field).filter(field => is_exposed(file, field))
    for field in exposed { file.records[0].fields[field].is_protected = false }

    var size = declared[0].size
    for field in exposed {
      file.records[0].fields[field].is_protected = true
      least = search.least_size(file, [], 0) else panic("the whole record has a repair")
      expect costs[field].own == max(0, least - size)
      if least > size { charged += 1 }
      size = max(size, least)
    }
  }

  expect charged > 1000
}

// Whether this field of the last record exposes anything as it's declared.
fn is_exposed(take file: Declarations, field: Size) -> Bool {
  last = file.records.size - 1
  for at in 0..=last {
    for other in 0..file.records[at].fields.size {
      if (at, other) != (last, field) { file.records[at].fields[other].is_protected = false }
    }
  }

  audit.exposes(file, audit.as_in_c(file), last)
}

// One change to a record, and the least size that the record can have after it.
data Step { field: Size, is_inner: Bool, size: Int? }

// Repairs the last record a change at a time, given the repaired layouts of those before it.
fn steps_of(take file: Declarations, repaired: [Sketch], cap: Int) -> List<Step> {
  last = file.records.size - 1
  declared = audit.as_in_c(file)
  exposed = declared[last].places.map(place => place.field).filter(field => is_exposed(file, field))
  for field in exposed { file.records[last].fields[field].is_protected = false }

  // Each inner record is here twice, so that one field at a time can be given its repaired layout.
  shapes = copy declared[..last] + copy repaired[..last]
  var steps = List<Step>()
  for field in 0..file.records[last].fields.size {
    :record(inner) = file.records[last].fields[field].element else continue
    file.records[last].fields[field].element = :record(last + inner)
    steps.push(Step { field, is_inner: true, size: search.least_size(file, shapes, last, cap) })
  }

  for field in exposed {
    file.records[last].fields[field].is_protected = true
    steps.push(Step { field, is_inner: false, size: search.least_size(file, shapes, last, cap) })
  }

  steps
}

// Who pays for the last record's growth. The counts show that the drawn files have the rare cases.
data Bill {
  costs: List<Cost>,
  stranded: Int = 0,  // The steps that pay, though they leave the record with no layout.
  won_back: Int = 0,  // Those that add bytes which a later step wins back.
}

// Each step pays up to the least size that the record has from then on.
fn bill_for(file: Declarations, repaired: [Sketch], cap: Int = 1 << 48) -> Bill {
  last = file.records.size - 1
  steps = steps_of(file, repaired, cap)
  var bill = Bill { costs: List.filled(file.records[last].fields.size, Cost {}) }
  var paid_up_to = audit.as_in_c(file)[last].size
  for at, step in steps {
    kept = steps[at..].filter_map(later => later.size).min() else panic("there's a repair")
    added = max(0, kept - paid_up_to)
    paid_up_to += added
    edit cost = bill.costs[step.field]
    if step.is_inner { cost.inner = added } else { cost.own = added }
    if step.size is none and added > 0 { bill.stranded += 1 }
    if step.size is some(size) and size > paid_up_to { bill.won_back += 1 }
  }

  bill
}

test "each inner record pays what it adds, even where it leaves its holder with no layout" {
  var shared = 0, stranded = 0, won_back = 0
  for seed in 0..30_000 {
    file = samples.one_holder(u64(seed))
    last = file.records.size - 1
    repairs = repair(file) catch _ { continue }
    bill = bill_for(file, audit.sketches(repairs.layouts))
    expect repairs.costs[last] == bill.costs
    stranded += bill.stranded
    won_back += bill.won_back
    if bill.costs.count(cost => cost.inner > 0) > 1 { shared += 1 }
  }

  expect shared > 1000 and stranded > 40 and won_back > 300
}

test "each change to a record of up to ten fields pays what it adds, with any pins or cap" {
  set_time_limit(120s)
  (field_count, seeds) = each((7, 200), (8, 100), (9, 50), (10, 30))
  is_capped = each(false, true)
  var shared = 0
  for seed in 0..seeds {
    file = samples.crowded(u64(seed), field_count)
    (declared, last) = (plan.as_declared(file), file.records.size - 1)
    cap = if is_capped { declared[last].align << (seed % 2) } else { bounds.address_space }
    repairs = repair(file, cap) catch _ { continue }
    if repairs.layouts[last].size <= declared[last].size { continue }

    expect repairs.costs[last] == bill_for(file, audit.sketches(repairs.layouts), cap).costs
    if repairs.costs[last].count(cost => cost != Cost {}) > 1 { shared += 1 }
  }

  expect shared > seeds / 10
}

test "adding slots up gives the same sizes as arranging them" {
  var compared = 0
  for seed in 0..2000 {
    file = samples.declarations(u64(seed), has_pins: false)
    declared = plan.as_declared(file)
    layouts = repair(file).layouts
    for at, record in file.records {
      job = Job {
        encoding: file.encoding,
        record,
        declared: declared[at],
        members: members.members_of(record, layouts),
        limit: limits.Limit {},
      }

      (start, changes) = changes_of(job)
      if changes.size < 2 or not packs_tightly(job, start, changes) { continue }
      compared += 1
      expect sizes_by_adding(job, start, changes)
          .map(size => size.map(n => max(n, job.declared.size)))
        == sizes_by_arranging(job, start, changes)
          .map(size => size.map(n => max(n, job.declared.size)))
    }
  }

  expect compared > 500
}

fn is_exact(file: Declarations, laid_out: Layout, placed: layout.Placed) -> Bool {
  (start, end) = (Int(placed.offset), placed.offset + placed.member.size)
  audit.widest_bounds(file, laid_out.align, start, end) == (start, end)
}
