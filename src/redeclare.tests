import ./audit { Place, Sketch }
import ./helpers { declare, sketch_repair }
import ./plan
import ./samples

fn redeclared(file: Declarations) -> Declarations {
  declared = plan.as_declared(file)
  all(file, declared, plan.repaired(file, declared).layouts)
}

test "a pad is the whole gap, and is only there if what follows would come too early" {
  (before, after) = each(
    (
      `{ a: u8; b: u8[1001] protected; c: u64; }`,
      `{ a: u8; pad 3; b: u8[1001] protected; c: u64; }`,
    ),
    (`{ a: u8[1021] protected; b: u16; }`, `align 8 { a: u8[1021] protected; pad 3; b: u16; }`),
    (
      `{ a: u8[1001] protected; b: u8 at 1007; }`,
      `align 4 { a: u8[1001] protected; b: u8 at 1007; }`,
    ),
    (`{ a: u8[1001] protected; pad 9; }`, `align 4 { a: u8[1001] protected; }`),
  )
  expect redeclared(declare("record A {before}")) == declare("record A {after}")
}

test "the new declarations give the repaired layouts, and need no repair themselves" {
  scale = each(samples.Scale {}, samples.padded)
  var rewritten_files = 0
  for seed in 0..2000 {
    file = samples.declarations(u64(seed), has_pins: seed % 2 == 0, scale)
    repaired = sketch_repair(file) catch _ { continue }
    new_file = redeclared(file)
    expect audit.as_in_c(new_file) == repaired.map(sketch => renumbered(sketch))
    expect redeclared(new_file) == new_file
    if new_file != file { rewritten_files += 1 }
  }

  expect rewritten_files > 1000
}

// Numbers the fields in order of offset, as if they'd been declared that way.
fn renumbered(sketch: Sketch) -> Sketch {
  places = List.filled_by(sketch.places.size, field => Place { ..sketch.places[field], field })
  Sketch { ..sketch, places }
}
