// Shorthand that the tests share, for parsing a file and repairing it.
import ./audit { Sketch }
import ./bounds { Alignment, address_space }
import ./parser
import ./plan { Repairs }
import ./records { Declarations }
import ./refusal { Refusal }

// The encoding of most of the files that are written by hand.
pub const eight_bit_bounds = "bounds mantissa 8;"

pub fn parse(text: Str) -> Declarations {
  parser.parse_and_outline(text, _ => {})
}

// Returns a file of these records, with that encoding.
pub fn declare(records: Str) -> Declarations { parse("{eight_bit_bounds} {records}") }

// The file has to be valid as it's declared, so that bad input can't pass for a refused repair.
pub fn repair(file: Declarations, cap: Alignment = address_space) -> Repairs fails Refusal {
  declared = plan.as_declared(file) catch _ { panic("the file is valid as it's declared") }
  plan.repaired(file, declared, cap)
}

pub fn repair_or_none(file: Declarations, cap: Alignment = address_space) -> Repairs? {
  some(repair(file, cap)) catch _ { none }
}

// Returns the repaired layouts in the form that the slow models take.
pub fn sketch_repair(file: Declarations, cap: Alignment = address_space) -> List<Sketch>
    fails Refusal {
  audit.sketches(repair(file, cap).layouts)
}

// Returns each repaired record's size and alignment.
pub fn shapes_in(file: Declarations) -> List<(Int, Int)> fails Refusal {
  sketch_repair(file).map(sketch => (sketch.size, sketch.align))
}
