// Works out the declarations that give the repaired layouts with no repair.
import ./bounds { Offset }
import ./layout { Layout, align_up }
import ./records { Declarations, Field, Record }

// A record that the repair didn't change is kept. The rest have their fields in repaired order.
pub fn all(declarations: Declarations, declared: [Layout], repaired: [Layout]) -> Declarations {
  var records = List<Record>()
  for at, record in declarations.records {
    records.push(
      if repaired[at] == declared[at] { record } else { rewritten(record, repaired[at]) }
    )
  }

  Declarations { encoding: declarations.encoding, records }
}

// The result has only the pads and the `align` that the layout needs.
fn rewritten(record: Record, repaired: Layout) -> Record {
  var fields = List<Field>(), end: Offset = 0
  for placed in repaired.places {
    field = record.fields[placed.member.field]
    is_early = field.pin is none and align_up(end, placed.member.align) < placed.offset
    fields.push(Field { ..field, pad_before: if is_early { placed.offset - end } else { 0 } })
    end = placed.end()
  }

  types_align_it = repaired.places.any(placed => placed.member.align == repaired.align)
  Record {
    name: record.name,
    fields,
    align: if types_align_it { 1 } else { repaired.align },
    is_ordered: record.is_ordered,
    pad_at_end: if align_up(end, repaired.align) < repaired.size { repaired.size - end } else { 0 },
  }
}
