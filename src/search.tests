// Looks for safe layouts the slow way, by trying orders, offsets and alignments on the model
// machine. It calls none of the program's code.
import ./audit { Sketch }
import ./machine
import ./records { Declarations, Field }

// One record, at one alignment. `inner` has the layouts of the records before it.
data Search { file: read Declarations, inner: [Sketch], align: Int, is_ordered: Bool }

// Whether all of the file's records can be made safe at once, without changing one that's safe as
// it's declared.
pub fn has_repair(file: Declarations) -> Bool { can_finish(file, audit.as_in_c(file), []) }

// `done` has a size and an alignment for each record so far.
fn can_finish(file: Declarations, declared: [Sketch], done: [Sketch]) -> Bool {
  at = done.size
  if at == file.records.size { return true }
  shapes: List<Sketch> = if needs_no_repair(file, declared, done) {
    [Sketch { ..declared[at], places: [] }]
  } else {
    safe_shapes(file, done, at)
  }

  shapes.any(shape => can_finish(file, declared, copy done + [shape]))
}

// Whether the record after those that are `done` can stay as it's declared.
pub fn needs_no_repair(file: Declarations, declared: [Sketch], done: [Sketch]) -> Bool {
  at = done.size
  file.records[at].fields.all(field => {
    audit.shape_of(field, done) == audit.shape_of(field, declared)
  }) and not audit.exposes(file, copy done + [declared[at]], at)
}

// Returns the record's smallest safe size, if it has a safe layout that's within the cap.
pub fn least_size(file: Declarations, inner: [Sketch], at: Size, cap: Int = 1 << 48) -> Int? {
  safe_shapes(file, inner, at).filter(shape => shape.align <= cap).map(shape => shape.size).min()
}

// Returns the record's smallest safe size at each alignment that has one, with no places.
pub fn safe_shapes(file: Declarations, inner: [Sketch], at: Size) -> List<Sketch> {
  record = file.records[at]
  var align = Int(record.align), most_useful = 1
  for field in record.fields {
    (size, field_align) = audit.shape_of(field, inner)
    align = max(align, field_align)
    most_useful = max(most_useful, machine.period(file.encoding.mantissa, file.encoding.step, size))
  }

  var shapes = List<Sketch>()
  loop {
    search = Search { file, inner, align, is_ordered: record.is_ordered }
    if search.least_end(record.fields) is some(end) {
      shapes.push(Sketch { size: end.round_up(align), align, places: [] })
    }

    if align >= most_useful { return shapes }
    align *= 2
  }
}

// Returns where the fields' bounds end at best. Each set of them, written as bits, has a list of
// where its bytes and bounds can end if it comes first.
fn Search.least_end(self, fields: [Field]) -> Int? {
  var ends = List.filled(1 << fields.size, List<(Int, Int)>())
  ends[0].push((0, 0))
  for placed in 0..ends.size {
    for (bytes_end, bounds_end) in earliest(ends[placed]) {
      for next, field in fields {
        bit = 1 << next
        if placed & bit != 0 or (@is_ordered and placed != bit - 1) { continue }
        ends[placed | bit].append(@choices(field, bytes_end, bounds_end))
      }
    }
  }

  ends[ends.size - 1].map(end => end.1).min()
}

// Leaves out each pair of ends where another is no later in both.
fn earliest(ends: [(Int, Int)]) -> List<(Int, Int)> {
  var kept = List<(Int, Int)>()
  for end in ends.sorted() {
    if kept.all(other => end.1 < other.1) { kept.push(end) }
  }

  kept
}

// Returns where the field's bytes and bounds end, for each offset that's safe and worth trying. A
// later offset is only better if it brings the end of the bounds in.
fn Search.choices(self, field: Field, bytes_end: Int, bounds_end: Int) -> List<(Int, Int)> {
  (size, align) = audit.shape_of(field, @inner)
  var choices = List<(Int, Int)>(), least_high = Int.max_value()
  var offset: Int = if field.pin is some(pin) { pin } else { bounds_end.round_up(align) }
  while offset + size < least_high {
    (low, high) = if field.is_protected {
      audit.widest_bounds(@file, @align, offset, offset + size)
    } else {
      (offset, offset + size)
    }

    if offset % align == 0 and bounds_end <= offset and bytes_end <= low and high < least_high {
      choices.push((offset + size, high))
      least_high = high
    }

    if field.pin is not none { break }
    offset += align
  }

  choices
}
