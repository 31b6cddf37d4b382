// The terms that the other modules' claims are written in. It's written from NOTES.md, and none of
// it is built.
//
// Start at `is_repair` and `is_safe_anywhere`. A list of layouts is in the order of the file's
// records, and may stop short of the one that's being judged.
part proofs/elements, proofs/one_layout, proofs/slots

import ./bounds { Alignment, Encoding, Length, Offset, Reach, Start, address_space }
import ./cost { Cost }
import ./exposure
import ./layout { Layout, Member, Slot }
import ./records { Declarations, Element, Field, Record }

// Whether a layout and its costs keep the rules, for the record that comes after those `repaired`.
pub spec fn is_repair(
  file: Declarations,
  declared: [Layout],
  repaired: [Layout],
  laid_out: Layout,
  costs: [Cost],
) -> Bool {
  opaque

  record = file.records.get(repaired.size) else return false
  was = declared.get(repaired.size) else return false
  needs_no_repair =
    exposure.is_safe(file.encoding, was) and keeps_shapes(record, declared, repaired)

  is_layout_of(record, laid_out, repaired)
    and exposure.is_safe(file.encoding, laid_out)
    and (not needs_no_repair or laid_out == was)
    and (needs_no_repair or spares_exact_fields(file.encoding, was, laid_out))
    and adds_up(costs, was, laid_out)
    and charges_only_causes(file.encoding, record, was, declared, repaired, costs)
}

// The layout has each of the record's fields once, and keeps all that was declared.
pub spec fn is_layout_of(record: Record, laid_out: Layout, layouts: [Layout]) -> Bool {
  opaque

  has_fields(record, laid_out, layouts) and keeps_attributes(record, laid_out)
}

pub spec fn has_fields(record: Record, laid_out: Layout, layouts: [Layout]) -> Bool {
  laid_out.places.size == record.fields.size and every at, field in record.fields {
    any placed in laid_out.places {
      placed.member.field == at
        and is_member_for(field, placed.member, layouts)
        and placed.offset == (field.pin else placed.offset)
    }
  }
}

pub spec fn keeps_attributes(record: Record, laid_out: Layout) -> Bool {
  laid_out.align % record.align == 0 and (not record.is_ordered or laid_out.is_in_order())
}

// Whether these layouts have all of the records' fields and pins, whoever chose them, safe or not.
pub spec fn lays_out(records: [Record], layouts: [Layout]) -> Bool {
  layouts.size == records.size
    and every at, record in records { has_fields(record, layouts[at], layouts[..at]) }
}

// These are the layouts that the file declares, before any repair.
pub spec fn are_declared(file: Declarations, layouts: [Layout]) -> Bool {
  layouts.size == file.records.size
    and every at, laid_out in layouts { is_as_declared(file.records[at], laid_out, layouts[..at]) }
}

pub spec fn is_as_declared(record: Record, laid_out: Layout, layouts: [Layout]) -> Bool {
  opaque

  laid_out.is_in_order() and is_declared_by(record, laid_out, layouts)
}

// The record's fields are in the layout's order. Each pad is there, and there's no padding or
// alignment beyond what the pads, the types, the pins and a declared `align` call for.
pub spec fn is_declared_by(record: Record, laid_out: Layout, layouts: [Layout]) -> Bool {
  laid_out.places.size == record.fields.size
    and laid_out.align % record.align == 0
    and (laid_out.align == record.align
      or any placed in laid_out.places { placed.member.align == laid_out.align })
    and 0 <= laid_out.gap(laid_out.places.size) - record.pad_at_end < laid_out.align
    and every at, field in record.fields {
      member = laid_out.places[at].member
      is_member_for(field, member, layouts)
        and laid_out.gap(at) >= field.pad_before
        and (field.pin is not none or laid_out.gap(at) - field.pad_before < member.align)
    }
}

// The new record has each of the old one's fields, at its position in the layout, and no others.
pub spec fn loses_nothing(was: Record, now: Record, laid_out: Layout) -> Bool {
  now.name == was.name
    and now.is_ordered == was.is_ordered
    and now.fields.size == was.fields.size == laid_out.places.size
    and every number, field in was.fields {
      any at, placed in laid_out.places {
        placed.member.field == number and differ_only_in_pads(field, now.fields[at])
      }
    }
}

pub spec fn differ_only_in_pads(a: Field, b: Field) -> Bool {
  Field { ..a, pad_before: b.pad_before } == b
}

// Every offset, size and alignment is the same.
pub spec fn are_alike(these: [Layout], those: [Layout]) -> Bool {
  these.size == those.size and every at, laid_out in these { is_like(laid_out, those[at]) }
}

spec fn is_like(a: Layout, b: Layout) -> Bool {
  a.size == b.size
    and a.align == b.align
    and a.places.size == b.places.size
    and every at, placed in a.places {
      other = b.places[at]
      placed.offset == other.offset
        and Member { ..placed.member, field: other.member.field } == other.member
    }
}

pub spec fn is_member_for(field: Field, member: Member, layouts: [Layout]) -> Bool {
  member.size == size_of(field, layouts)
    and member.align == align_of(field.element, layouts)
    and member.pin == field.pin
    and member.is_protected == field.is_protected
}

pub spec fn size_of(field: Field, layouts: [Layout]) -> Int {
  stride_of(field.element, layouts) * element_count(field.dimensions)
}

pub spec fn element_count(dimensions: [Length]) -> Int {
  claim result >= 1

  last = dimensions.last() else return 1
  element_count(dimensions[..dimensions.size - 1]) * last
}

// This is 0, which no member's size can be, for a record that has no layout.
pub spec fn stride_of(element: Element, layouts: [Layout]) -> Int {
  match element {
    :scalar(:u8 | :i8) => 1
    :scalar(:u16 | :i16) => 2
    :scalar(:u32 | :i32 | :f32) => 4
    :scalar(:u64 | :i64 | :f64 | :ptr) => 8
    :record(inner) => if inner < layouts.size { layouts[inner].size } else { 0 }
  }
}

pub spec fn align_of(element: Element, layouts: [Layout]) -> Int {
  if element is :record(inner) and inner < layouts.size { return layouts[inner].align }
  stride_of(element, layouts)
}

// Wherever the record fits in memory, no pointer to a protected field in it exposes anything.
pub spec fn is_safe_anywhere(file: Declarations, layouts: [Layout], record: Int) -> Bool {
  laid_out = layouts.get(record) else return false
  every address: Offset {
    if address % laid_out.align == 0 and address + laid_out.size <= address_space {
      is_safe_throughout(file, layouts, record, address)
    }
  }
}

// With the record at this address, a pointer to one of its protected fields reaches all of that
// field, no other, and nothing outside the record. The same goes for each element of each field
// that holds records, however deep. Those lie end to end inside their field, so such a pointer
// can't reach another element either, or any field of a record further out.
pub spec fn is_safe_throughout(
  file: Declarations,
  layouts: [Layout],
  record: Int,
  address: Int,
) -> Bool {
  decreases record

  if not (0 <= record < layouts.size and record < file.records.size) { return false }
  laid_out = layouts[record]
  every number, field in file.records[record].fields {
    any at, placed in laid_out.places {
      placed.member.field == number
        and (not field.is_protected or exposure.is_confined(file.encoding, laid_out, at, address))
        and match field.element {
          :scalar(_) => true
          :record(inner) => inner < record
            and placed.member.size == layouts[inner].size * element_count(field.dimensions)
            and every index in 0..element_count(field.dimensions) {
              start = address + placed.offset + index * layouts[inner].size
              is_safe_throughout(file, layouts, inner, start)
            }
        }
    }
  }
}

// There's a cost for each field, and together they come to what the record grew by.
pub spec fn adds_up(costs: [Cost], declared: Layout, repaired: Layout) -> Bool {
  costs.size == declared.places.size
    and costs.sum(cost => cost.own + cost.inner) == max(0, repaired.size - declared.size)
}

// A field pays for itself only if it was exposed, and for its inner record only if that changed.
pub spec fn charges_only_causes(
  encoding: Encoding,
  record: Record,
  was: Layout,
  declared: [Layout],
  repaired: [Layout],
  costs: [Cost],
) -> Bool {
  opaque

  costs.size == record.fields.size and every at, field in record.fields {
    (costs[at].own == 0 or was_exposed(encoding, was, at))
      and (costs[at].inner == 0 or not keeps_shape(field.element, declared, repaired))
  }
}

// A field with exact bounds is always safe. This says so, as that's the rule's own word.
pub spec fn was_exposed(encoding: Encoding, declared: Layout, at: Int) -> Bool {
  opaque

  placed = declared.places.get(at) else return false
  not exposure.is_field_safe(encoding, declared, at)
    and not encoding.is_exact(placed.offset, placed.member.size, declared.align)
}

pub spec fn expose_nothing(file: Declarations, layouts: [Layout]) -> Bool {
  every laid_out in layouts { exposure.is_safe(file.encoding, laid_out) }
}

pub spec fn are_within(layouts: [Layout], cap: Int) -> Bool {
  every laid_out in layouts { laid_out.align <= cap }
}

// Whether each record that this one holds has the size and alignment that it was declared with.
pub spec fn keeps_shapes(record: Record, declared: [Layout], repaired: [Layout]) -> Bool {
  every field in record.fields { keeps_shape(field.element, declared, repaired) }
}

pub spec fn keeps_shape(element: Element, declared: [Layout], repaired: [Layout]) -> Bool {
  stride_of(element, repaired) == stride_of(element, declared)
    and align_of(element, repaired) == align_of(element, declared)
}

// Each field that was exact still is, and nothing was added to the record on its account.
pub spec fn spares_exact_fields(encoding: Encoding, declared: Layout, laid_out: Layout) -> Bool {
  opaque

  is_align_needed(encoding, declared, laid_out) and every at, placed in laid_out.places {
    is_snug(encoding, declared, laid_out, at)
      and (not was_exact(encoding, declared, placed.member)
        or encoding.is_exact(placed.offset, placed.member.size, laid_out.align))
  }
}

// If the record is aligned further than it was, that's for a field's type or for an inexact field.
spec fn is_align_needed(encoding: Encoding, declared: Layout, laid_out: Layout) -> Bool {
  laid_out.align <= declared.align or any placed in laid_out.places {
    is_inexact = not needs_no_padding(encoding, declared, placed.member)
    laid_out.align
      <= if is_inexact { own_align(encoding, placed.member) } else { placed.member.align }
  }
}

// Between two fields that need no padding, or one and an end of the record, there's only what it
// takes to reach a pin or the next aligned offset.
spec fn is_snug(encoding: Encoding, declared: Layout, laid_out: Layout, at: Int) -> Bool {
  placed = laid_out.places.get(at) else return false
  if not needs_no_padding(encoding, declared, placed.member) { return true }
  if at + 1 == laid_out.places.size and laid_out.gap(at + 1) >= laid_out.align { return false }
  if at > 0 and not needs_no_padding(encoding, declared, laid_out.places[at - 1].member) {
    return true
  }

  placed.member.pin is not none or laid_out.gap(at) < own_align(encoding, placed.member)
}

// Whether the field is protected, its bounds were exact as declared, and it's still that size.
pub spec fn was_exact(encoding: Encoding, declared: Layout, member: Member) -> Bool {
  was = declared.places.get(member.field) else return false
  member.is_protected
    and member.size == was.member.size
    and member.pin == was.member.pin
    and encoding.is_exact(was.offset, was.member.size, declared.align)
}

pub spec fn needs_no_padding(encoding: Encoding, declared: Layout, member: Member) -> Bool {
  not member.is_protected or was_exact(encoding, declared, member)
}

// What a field's offset has to be a multiple of. One that was exact was aligned to this already.
pub spec fn own_align(encoding: Encoding, member: Member) -> Int {
  if not member.is_protected { return member.align }
  max(member.align, encoding.granule(member.pin else 0, member.size))
}

// Whether a protected field's bounds stay in its slot's padding, wherever the slot may be put.
pub spec fn is_roomy(encoding: Encoding, slot: Slot) -> Bool {
  opaque

  room = Reach { granule: slot.align, before: slot.before, after: slot.after }
  every start: Start {
    if slot.member.is_protected and start % slot.align == 0 {
      encoding.stays_within(start + (slot.member.pin else 0), slot.member.size, room)
    }
  }
}

// Whether the slot asks for nothing that a field which needs no padding didn't have as declared.
pub spec fn is_frugal(encoding: Encoding, declared: Layout, slot: Slot) -> Bool {
  opaque

  align = own_align(encoding, slot.member)
  if not needs_no_padding(encoding, declared, slot.member) { return slot.align <= align }
  slot.before == 0
    and slot.after == 0
    and slot.align == align <= max(slot.member.align, declared.align)
}
