// Finds the pin in another record that's in the way of a refused record's repair.
import ./bounds { Alignment, address_space }
import ./layout { Layout }
import ./nesting { Pin, held_by }
import ./plan
import ./records { Declarations, Record }
import ./rules

// The pin keeps the record `held` from being aligned to `align`.
pub data Hold { pin: Pin, held: Size, align: Alignment }

// Repairs the refused record on its own, and returns an outside pin that rules that repair out.
// It's the first of those that allow the least alignment, with the last record that it holds down.
// The cap still applies on its own, so that no pin is blamed for what the cap rules out.
pub fn hold_on(declarations: Declarations, refused: Size, cap: Alignment = address_space) -> Hold? {
  claim if result is some(hold) {
    hold.pin.is_in(declarations.records) and hold.pin.offset % hold.align != 0
  }

  // The pin really is in the way, however the file is laid out.
  claim every layouts: [Layout] {
    if result is some(hold) and rules.lays_out(declarations.records, layouts) {
      layouts[hold.held].align < hold.align
    }
  }

  records = declarations.records[..]
  is_inside = inside(records, refused)
  pins = nesting.pins_in(records).filter(pin => not is_inside[pin.record])
  if pins.is_empty() { return none }  // This only saves laying the record out again.

  aligns = try aligns_alone(declarations, is_inside, cap)
  needed = most_inside(records, aligns)
  pin = try pins.filter(pin => pin.offset % needed[pin.inner] != 0).min_by(pin => pin.most_align())
  for held, is_under_pin in reverse inside(records, pin.inner) {
    if is_under_pin and pin.offset % aligns[held] != 0 {
      prove every layouts: [Layout] {
        if rules.lays_out(records, layouts) { layouts[pin.inner].align < aligns[held] }
      } by {
        pin_limits_align(records, layouts, pin, aligns[held])
      }

      return Hold { pin, held, align: aligns[held] }
    }
  }

  panic("some record needs the alignment that the pin rules out")
}

proof fn pin_limits_align(records: [Record], layouts: [Layout], pin: Pin, align: Alignment) {
  require pin.is_in(records), pin.offset % align != 0
  claim if rules.lays_out(records, layouts) { layouts[pin.inner].align < align }

  prove if rules.lays_out(records, layouts) { pin.offset % layouts[pin.inner].align == 0 }
}

// Returns whether each record is `outer`, or is inside it at any depth.
fn inside(records: [Record], outer: Size) -> List<Bool> {
  claim result.size == records.size
  claim every layouts: [Layout] {
    if rules.lays_out(records, layouts) {
      every at, is_in in result {
        if is_in { layouts[at].align <= layouts[outer].align }
      }
    }
  }

  var is_inside = List.filled(records.size, false)
  is_inside[outer] = true
  for at, record in reverse records {
    if not is_inside[at] { continue }
    for inner in held_by(record.fields) { is_inside[inner] = true }
  }

  is_inside
}

// Repairs a file of just the records inside, and returns their alignments, or none if it's refused.
// Each record outside is given 1, which no pin rules out.
fn aligns_alone(declarations: Declarations, is_inside: [Bool], cap: Alignment) -> List<Alignment>? {
  var alone = Declarations { encoding: declarations.encoding, records: [] }
  var positions = List<Size>()  // Where each record is in `alone`, if it's there.
  for at, record in declarations.records {
    positions.push(alone.records.size)
    if not is_inside[at] { continue }
    var kept = copy record
    for edit field in kept.fields {
      if field.element is :record(inner) { field.element = :record(positions[inner]) }
    }

    alone.records.push(kept)
  }

  declared = plan.as_declared(alone) catch _ { panic("these records were valid in the whole file") }
  layouts = plan.repaired_layouts(alone, declared, cap) catch _ { return none }
  List.filled_by(positions.size, at => if is_inside[at] { layouts[positions[at]].align } else { 1 })
}

// Returns the most that each record, or any inside it, is aligned to.
fn most_inside(records: [Record], take aligns: List<Alignment>) -> List<Alignment> {
  for at, record in records {
    for inner in held_by(record.fields) { aligns[at] = max(aligns[at], aligns[inner]) }
  }

  aligns
}
