import ./audit
import ./exposure
import ./helpers { declare, repair, repair_or_none, sketch_repair }
import ./records { Field }
import ./samples
import ./search

test "each scalar has the size and alignment that its name says" {
  (name, size) = each(
    ("u8", 1),
    ("i8", 1),
    ("u16", 2),
    ("i16", 2),
    ("u32", 4),
    ("i32", 4),
    ("f32", 4),
    ("u64", 8),
    ("i64", 8),
    ("f64", 8),
    ("ptr", 8),
  )
  laid_out = as_declared(declare("record A \{ x: {name}; }"))[0]
  expect laid_out.size == size and laid_out.align == size
}

test "an array of records has the record's stride and alignment" {
  layouts = as_declared(declare(`record A { x: u32; y: u8; } record B { z: u8; a: A[2][5]; }`))
  expect layouts[0].size == 8
  expect layouts[1].size == 84 and layouts[1].align == 4 and layouts[1].places[1].offset == 4
}

test "an array that's too large is refused, even if its size overflows" {
  counts = each("[0x1000000000000]", "[0x100000000000][0x100000000000]")
  expect as_declared(declare("record A \{ x: u16{counts}; }")) fails Refusal {
    record: 0,
    reason: :misfit(:too_large),
  }
}

test "a repair breaks no rule, in any element at any address" {
  scale = each(samples.Scale {}, samples.padded)
  var repairs = 0
  for seed in 0..2000 {
    file = samples.declarations(u64(seed), has_pins: seed % 2 == 0, scale)
    layouts = sketch_repair(file) catch refused {
      expect refused.reason is :misfit(:pin_too_early(_, _, _))
      expect seed % 2 == 0  // Only pins can stand in the way.
      continue
    }

    repairs += 1
    audit.expect_sound(file, layouts)
  }

  expect repairs > 1400
}

test "exposures are found just when the audit finds them, and nothing else is repaired" {
  scale = each(samples.Scale {}, samples.padded)
  for seed in 0..2000 {
    file = samples.declarations(u64(seed), has_pins: true, scale)
    declared = as_declared(file)
    records = List.filled_by(declared.size, at => Size(at))
    in_c = audit.as_in_c(file)
    expect audit.sketches(declared) == in_c
    expect records.all(at => audit.fault(file, in_c, at) is none)

    is_safe = records.all(at => not audit.exposes(file, in_c, at))
    expect is_safe
      == declared.all(laid_out => exposure.find_all(file.encoding, laid_out).is_empty())
    if is_safe { expect repaired(file, declared).layouts == declared }
  }
}

test "no field could be any earlier, and no record any shorter, and still be safe" {
  for seed in 0..4000 {
    file = samples.declarations(u64(seed), has_pins: seed % 2 == 0, scale: samples.tiny)
    layouts = sketch_repair(file) catch _ { continue }
    for at in 0..layouts.size { expect audit.needless_padding(file, layouts, at) == none }
  }
}

test "a record keeps all of its pads if it has nothing to repair, and otherwise none" {
  var kept = 0, lost = 0
  for seed in 0..4000 {
    file = samples.declarations(u64(seed), has_pins: seed % 2 == 0, scale: samples.tiny_padded)
    declared = audit.as_in_c(file)
    layouts = sketch_repair(file) catch _ { continue }
    for at, record in file.records {
      has_pads = record.pad_at_end > 0 or record.fields.any(field => field.pad_before > 0)
      if search.needs_no_repair(file, declared, layouts[..at]) {
        expect layouts[at] == declared[at]
        if has_pads { kept += 1 }
      } else {
        expect audit.needless_padding(file, layouts, at) == none
        if has_pads { lost += 1 }
      }
    }
  }

  expect kept > 1000 and lost > 1000
}

test "protecting a field that's exact at any address changes no offset and no cost" {
  scale = each(samples.Scale {}, samples.padded)
  var compared = 0
  for seed in 0..2000 {
    file = samples.declarations(u64(seed), has_pins: seed % 2 == 0, scale)
    declared = as_declared(file)
    var bare = copy file
    for at, laid_out in declared {
      for field, placed in laid_out.places {
        edit written = bare.records[at].fields[field]
        if written.element is :scalar(_) and placed.member.size < 1 << file.encoding.mantissa {
          written.is_protected = false
        }
      }
    }

    if bare == file { continue }
    compared += 1
    with_protection = repair(file) catch _ {
      expect repair_or_none(bare) is none
      continue
    }

    without = repair(bare)
    expect audit.sketches(with_protection.layouts) == audit.sketches(without.layouts)
    expect with_protection.costs == without.costs
  }

  expect compared > 1000
}

test "a record that may be reordered is refused only if its pinned fields alone expose something" {
  var refusals = 0
  for seed in 0..3000 {
    var file = samples.declarations(u64(seed), has_pins: true)
    file.records.truncate(1)
    file.records[0].is_ordered = false
    _ = repair(file) catch _ {
      refusals += 1
      file.records[0].fields.retain(field => field.pin is not none)
      file.records[0].align = 1 << 20
      expect audit.exposes(file, audit.as_in_c(file), 0)
    }
  }

  expect refusals > 20
}

test "a single record is refused just when the search finds no safe layout, ordered or not" {
  scale = each(samples.tiny, samples.tiny_padded)
  is_ordered = each(false, true)
  var refusals = 0
  for seed in 0..4000 {
    var file = samples.declarations(u64(seed), has_pins: true, scale)
    file.records.truncate(1)
    file.records[0].is_ordered = is_ordered
    is_refused = repair_or_none(file) is none
    if is_refused { refusals += 1 }
    expect is_refused == not search.has_repair(file)
  }

  expect refusals > 20
}

data Huge { power: bounds.Mantissa, less: u8, is_protected: Bool, pin: bounds.Offset? }

// The audit's search for exposures would take too long at these sizes, so this uses the program's.
test "sizes up to the whole address space are repaired or refused" (
  encoding: bounds.Encoding,
  first: Huge,
  others: [Huge?; 3],
  is_ordered: Bool,
) {
  fields = (List.filled(1, first) + others.filter_map(huge => huge)).map(huge => Field {
    name: "field",
    element: :scalar(:u8),
    dimensions: [max(1, (1 << huge.power) - huge.less)],
    is_protected: huge.is_protected,
    pin: huge.pin,
  })

  holder = Field { name: "two", element: :record(0), dimensions: [2], is_protected: true }
  file = Declarations {
    encoding,
    records: [Record { name: "A", fields, is_ordered }, Record { name: "B", fields: [holder] }],
  }

  _ = as_declared(file) catch _ { return }
  repairs = repair(file) catch _ { return }
  expect repairs.layouts.all(laid_out => exposure.find_all(encoding, laid_out).is_empty())
  layouts = audit.sketches(repairs.layouts)
  expect audit.fault(file, layouts, 0) == none and audit.fault(file, layouts, 1) == none
}

test "a small record grows no more than it has to, in any order and at any alignment" {
  is_ordered = each(false, true)
  scale = each(samples.tiny, samples.tiny_padded, samples.Scale { ..samples.tiny, fields: 6 })
  var grown = 0
  for seed in 0..7000 {
    var file = samples.declarations(u64(seed), has_pins: seed % 2 == 0, scale)
    last = file.records.size - 1  // Nothing holds this one, so any alignment will do.
    file.records[last].is_ordered = is_ordered
    declared = as_declared(file)
    layouts = sketch_repair(file) catch _ { continue }
    if layouts[last].size <= declared[last].size { continue }
    grown += 1
    expect layouts[last].size == search.least_size(file, layouts, last)
  }

  expect grown > 1000
}

test "a record of up to ten fields grows no more than it has to, with any pins or cap" {
  set_time_limit(120s)
  (field_count, seeds) = each((5, 2000), (6, 1000), (7, 600), (8, 300), (9, 150), (10, 100))
  is_capped = each(false, true)
  var grown = 0
  for seed in 0..seeds {
    file = samples.crowded(u64(seed), field_count)
    (declared, last) = (as_declared(file), file.records.size - 1)
    cap = if is_capped { declared[last].align << (seed % 2) } else { address_space }
    layouts = sketch_repair(file, cap) catch _ { continue }
    if layouts[last].size <= declared[last].size { continue }
    grown += 1
    expect layouts[last].size == search.least_size(file, layouts, last, cap)
  }

  expect grown > seeds / 4
}

test "the layouts that are found without costs are the plan's, and so are the refusals" {
  cap = each(1, 2, 4, address_space)
  for seed in 0..3000 {
    file = samples.nested(u64(seed))
    found = some(repaired_layouts(file, as_declared(file), cap)) catch _ { none }
    expect found == repair_or_none(file, cap)?.layouts
  }
}
