// Judges layouts by the rules in NOTES.md, the slow way. It takes only offsets, strides and
// alignments from the program, and tries each array element at each address on the model machine.
import ./layout { Layout }
import ./machine
import ./records { Declarations, Field, Scalar }

// A layout as plain numbers, which may break any rule. `field` is a position in the declaration.
pub data Sketch { size: Int, align: Int, places: List<Place> }
pub data Place { field: Size, offset: Int, size: Int }

pub fn Place.end(self) -> Int { @offset + @size }

pub fn sketches(layouts: [Layout]) -> List<Sketch> {
  layouts.map(laid_out => Sketch {
    size: laid_out.size,
    align: laid_out.align,
    places: laid_out.places.map(placed => Place {
      field: placed.member.field,
      offset: placed.offset,
      size: placed.member.size,
    }),
  })
}

// One occurrence of a field, at an offset from the outermost record.
data Part { start: Int, end: Int, is_protected: Bool }

fn element_count(field: Field) -> Int {
  var count = 1
  for dimension in field.dimensions { count *= dimension }
  count
}

// The name gives the number of bits, so this doesn't rely on the program's table.
fn size_of(scalar: Scalar) -> Int {
  if scalar == :ptr { return 8 }
  (scalar.name[1..].to_int() else panic("a number's type is named for its bits")) / 8
}

// Returns the field's size and alignment.
pub fn shape_of(field: Field, layouts: [Sketch]) -> (Int, Int) {
  match field.element {
    :scalar(scalar) => (size_of(scalar) * element_count(field), size_of(scalar))
    :record(inner) => (layouts[inner].size * element_count(field), layouts[inner].align)
  }
}

// Lays the records out as a C compiler would, with each pad, and a gap before each pin.
pub fn as_in_c(file: Declarations) -> List<Sketch> {
  var layouts = List<Sketch>()
  for record in file.records {
    var places = List<Place>(), end = 0, record_align = Int(record.align)
    for at, field in record.fields {
      (size, align) = shape_of(field, layouts)
      end += field.pad_before
      offset: Int = if field.pin is some(pin) { pin } else { end.round_up(align) }
      places.push(Place { field: at, offset, size })
      end = offset + size
      record_align = max(record_align, align)
    }

    end += record.pad_at_end
    layouts.push(Sketch { size: end.round_up(record_align), align: record_align, places })
  }

  layouts
}

fn parts_of(file: Declarations, layouts: [Sketch], record: Size, base: Int) -> List<Part> {
  var parts = List<Part>()
  for placed in layouts[record].places {
    field = file.records[record].fields[placed.field]
    start = base + placed.offset
    end = start + shape_of(field, layouts).0
    parts.push(Part { start, end, is_protected: field.is_protected })

    if field.element is :record(inner) {
      for index in 0..element_count(field) {
        parts.append(parts_of(file, layouts, inner, start + index * layouts[inner].size))
      }
    }
  }

  parts
}

// Returns the lowest and highest offsets of a pointer's bounds, over all of the record's addresses.
pub fn widest_bounds(file: Declarations, align: Int, start: Int, end: Int) -> (Int, Int) {
  (mantissa, step) = (file.encoding.mantissa, file.encoding.step)
  var lowest = start, highest = end
  for base in 0..machine.period(mantissa, step, end - start) by align {
    (low, high) = machine.rounded(mantissa, step, base + start, end - start)
    lowest = min(lowest, low - base)
    highest = max(highest, high - base)
  }

  (lowest, highest)
}

// Whether any protected field, however deep in the record, reaches another or leaves the record.
// The padding inside a field of record type counts as bytes of that field.
pub fn exposes(file: Declarations, layouts: [Sketch], record: Size) -> Bool {
  parts = parts_of(file, layouts, record, 0)
  for part in parts {
    if not part.is_protected { continue }
    (low, high) = widest_bounds(file, layouts[record].align, part.start, part.end)
    if low < 0 or high > layouts[record].size { return true }
    for other in parts {
      is_inside = part.start <= other.start and other.end <= part.end
      is_around = other.start <= part.start and part.end <= other.end
      if not is_inside and not is_around and other.start < high and low < other.end { return true }
    }
  }

  false
}

// Expects that no record's layout breaks a rule or exposes anything.
pub fn expect_sound(file: Declarations, layouts: [Sketch]) {
  for at in 0..layouts.size {
    expect fault(file, layouts, at) == none
    expect not exposes(file, layouts, at)
  }
}

// Names some padding that could be taken out, if the record would be just as safe without it.
pub fn needless_padding(file: Declarations, layouts: [Sketch], at: Size) -> Text? {
  (fields, laid_out) = (file.records[at].fields[..], layouts[at])

  // Only this record's own fields matter, so those inside it are left out.
  var changed = layouts[..at].map(inner => Sketch { ..inner, places: [] }), end = 0
  changed.push(Sketch { ..laid_out, size: laid_out.size - laid_out.align })
  if fault(file, changed, at) is none and not exposes(file, changed, at) { return "at the end" }

  changed[at] = laid_out
  for position, placed in laid_out.places {
    field = fields[placed.field]
    align = shape_of(field, layouts).1
    if field.pin is none {
      for offset in end.round_up(align)..placed.offset by align {
        changed[at].places[position].offset = offset
        if not exposes(file, changed, at) { return "before {field.name}" }
      }
    }

    changed[at].places[position] = placed
    end = placed.end()
  }

  none
}

// Names the first rule that the record's layout breaks, other than that of exposure.
pub fn fault(file: Declarations, layouts: [Sketch], at: Size) -> Text? {
  (record, laid_out) = (file.records[at], layouts[at])
  order = laid_out.places.map(placed => placed.field)
  declared_order = List.filled_by(record.fields.size, field => Size(field))
  if order.sorted() != declared_order { return "a field is lost or repeated" }
  if record.is_ordered and order != declared_order { return "an ordered record was reordered" }
  if laid_out.align % record.align != 0 { return "the declared alignment is lost" }
  if laid_out.size % laid_out.align != 0 { return "the stride isn't aligned" }

  var end = 0
  for placed in laid_out.places {
    field = record.fields[placed.field]
    (size, align) = shape_of(field, layouts)
    if placed.size != size { return "{field.name} has the wrong size" }
    if field.pin is some(pin) and placed.offset != pin { return "{field.name} left its pin" }
    if placed.offset % align != 0 or laid_out.align % align != 0 {
      return "{field.name} is misaligned"
    }

    if placed.offset < end { return "{field.name} overlaps another field" }
    end = placed.offset + size
  }

  if end > laid_out.size { "a field is outside the record" } else { none }
}
