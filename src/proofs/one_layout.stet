// Why declarations give just one layout: each offset follows from the one before it.
part of rules

pub proof fn file_has_one_layout(file: Declarations, these: [Layout], those: [Layout]) {
  require are_declared(file, these), those.size == these.size
  require every at, record in file.records { is_declared_by(record, those[at], those[..at]) }
  claim are_alike(these, those)

  records_are_alike(file, these, those, these.size)
}

proof fn records_are_alike(file: Declarations, these: [Layout], those: [Layout], count: Int) {
  require are_declared(file, these), those.size == these.size, 0 <= count <= these.size
  require every at, record in file.records { is_declared_by(record, those[at], those[..at]) }
  claim are_alike(these[..count], those[..count])
  decreases count

  if count == 0 { return }
  last = count - 1
  records_are_alike(file, these, those, last)
  record_has_one_layout(file.records[last], these[last], those[last], these[..last], those[..last])
}

proof fn record_has_one_layout(
  record: Record,
  a: Layout,
  b: Layout,
  inner_a: [Layout],
  inner_b: [Layout],
) {
  require is_declared_by(record, a, inner_a), is_declared_by(record, b, inner_b)
  require are_alike(inner_a, inner_b)
  claim is_like(a, b)

  prove every field in record.fields { keeps_shape(field.element, inner_a, inner_b) }

  offsets_agree(record, a, b, inner_a, record.fields.size)
  prove a.align == b.align
  multiples_are_apart(a.size, b.size, a.align)
}

proof fn offsets_agree(record: Record, a: Layout, b: Layout, inner: [Layout], count: Int) {
  require is_declared_by(record, a, inner), is_declared_by(record, b, inner)
  require 0 <= count <= record.fields.size
  claim every at in 0..count { a.places[at].offset == b.places[at].offset }
  decreases count

  if count == 0 { return }
  last = count - 1
  offsets_agree(record, a, b, inner, last)
  multiples_are_apart(a.places[last].offset, b.places[last].offset, a.places[last].member.align)
}

proof fn multiples_are_apart(a: Offset, b: Offset, align: Alignment) {
  require a % align == 0, b % align == 0
  claim a == b or (a - b).abs() >= align
}

// Each field has a place, and there are just as many places, so none is left over for anything
// else.
pub proof fn every_place_is_a_field(record: Record, laid_out: Layout, layouts: [Layout]) {
  require has_fields(record, laid_out, layouts)
  claim every placed in laid_out.places {
    record.fields.get(placed.member.field) is some(field)
      and is_member_for(field, placed.member, layouts)
  }

  count = record.fields.size
  pigeonhole_in_range(
    range_list(0, count),
    number => place_of(record, laid_out, layouts, number),
    0,
    count,
  )
}

spec fn place_of(record: Record, laid_out: Layout, layouts: [Layout], number: Int) -> Int {
  field = record.fields.get(number) else return -1
  laid_out.places.find_where(placed => {
    placed.member.field == number and is_member_for(field, placed.member, layouts)
  }) else -1
}
