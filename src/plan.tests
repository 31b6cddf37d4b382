import ./audit
import ./exposure
import ./parser
import ./samples

fn declare(records: Str) -> Declarations { parser.parse("bounds mantissa 8; {records}") }

test "an array of records has the record's stride and alignment" {
  layouts = as_declared(declare(`record A { x: u32; y: u8; } record B { z: u8; a: A[2][5]; }`))
  expect layouts[0].size == 8
  expect layouts[1].size == 84 and layouts[1].align == 4 and layouts[1].places[1].offset == 4
}

test "an array that's too large is refused, even if its size overflows" {
  counts = each("[0x1000000000000]", "[0x100000000000][0x100000000000]")
  expect as_declared(declare("record A \{ x: u16{counts}; }")) fails Refusal {
    record: 0,
    misfit: :too_large,
  }
}

test "a repair breaks no rule, in any element at any address" {
  var repairs = 0
  for seed in 0..2000 {
    file = samples.declarations(u64(seed), has_pins: seed % 2 == 0)
    layouts = repaired(file, as_declared(file)).layouts catch refusal {
      expect refusal.misfit is :pin_too_early(_, _, _)
      expect seed % 2 == 0  // Only pins can stand in the way.
      continue
    }

    repairs += 1
    for at in 0..layouts.size {
      expect audit.fault(file, layouts, at) == none
      expect not audit.exposes(file, layouts, at)
    }
  }

  expect repairs > 1400
}

test "exposures are found just when the audit finds them, and nothing else is repaired" {
  for seed in 0..2000 {
    file = samples.declarations(u64(seed), has_pins: true)
    declared = as_declared(file)
    records = List.filled_by(declared.size, at => Size(at))
    expect records.all(at => audit.fault(file, declared, at) is none)

    is_safe = records.all(at => not audit.exposes(file, declared, at))
    expect is_safe
      == declared.all(laid_out => exposure.find_all(file.encoding, laid_out).is_empty())
    if is_safe { expect repaired(file, declared).layouts == declared }
  }
}
