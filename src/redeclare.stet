// Works out the declarations that give the repaired layouts with no repair.
import ./bounds { Alignment, Offset }
import ./layout { Layout }
import ./records { Declarations, Field, Record }
import ./rules

// A record that the repair didn't change is kept. The rest have their fields in repaired order.
pub fn all(declarations: Declarations, declared: [Layout], repaired: [Layout]) -> Declarations {
  proved require rules.are_declared(declarations, declared) and repaired.size == declared.size
  proved require every at, record in declarations.records {
    rules.is_layout_of(record, repaired[at], repaired[..at])
  }

  claim result.encoding == declarations.encoding and result.records.size == repaired.size
  claim every at, record in result.records {
    rules.loses_nothing(declarations.records[at], record, repaired[at])
      and rules.is_declared_by(record, repaired[at], repaired[..at])
  }

  // However the result is laid out as declared, that's the repair.
  claim every read_back: [Layout] {
    if rules.are_declared(result, read_back) { rules.are_alike(read_back, repaired) }
  }

  var records = List<Record>()
  for at, record in declarations.records {
    new_record = if repaired[at] == declared[at] {
      record
    } else {
      rewritten(record, repaired[at], repaired[..at])
    }

    prove rules.loses_nothing(record, new_record, repaired[at])
    prove rules.is_declared_by(new_record, repaired[at], repaired[..at])
    records.push(new_record)
  }

  file = Declarations { encoding: declarations.encoding, records }
  prove every read_back: [Layout] {
    if rules.are_declared(file, read_back) { rules.are_alike(read_back, repaired) }
  } by {
    rules.file_has_one_layout(file, read_back, repaired)
  }

  file
}

// The result has only the pads and the `align` that the layout needs.
fn rewritten(record: Record, repaired: Layout, inner: [Layout]) -> Record {
  proved require rules.is_layout_of(record, repaired, inner)
  claim rules.loses_nothing(record, result, repaired)
  claim rules.is_declared_by(result, repaired, inner)

  proof rules.every_place_is_a_field(record, repaired, inner)
  var fields = List<Field>(), end: Offset = 0
  for at, placed in repaired.places {
    invariant end == if at == 0 { 0 } else { repaired.places[at - 1].end() }
    invariant every done, field in fields {
      member = repaired.places[done].member
      rules.differ_only_in_pads(record.fields[member.field], field)
        and 0 <= repaired.gap(done) - field.pad_before
        and (field.pin is not none or repaired.gap(done) - field.pad_before < member.align)
    }

    field = record.fields[placed.member.field]
    pad_before = if field.pin is none { pad(end, placed.offset, placed.member.align) } else { 0 }
    fields.push(Field { ..field, pad_before })
    end = placed.end()
  }

  types_align_it = repaired.places.any(placed => placed.member.align == repaired.align)
  Record {
    name: record.name,
    fields,
    align: if types_align_it { 1 } else { repaired.align },
    is_ordered: record.is_ordered,
    pad_at_end: pad(end, repaired.size, repaired.align),
  }
}

// Returns the whole gap from `end` to `next`, or 0 if aligning `end` gets there anyway.
fn pad(end: Offset, next: Offset, align: Alignment) -> Offset {
  require end <= next
  claim 0 <= next - end - result < align

  if next - end >= align { next - end } else { 0 }
}
