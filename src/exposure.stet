// Finds the protected fields whose rounded bounds reach something else.
import ./bounds { Encoding, Offset }
import ./layout { Layout, Placed }

// Offsets in a record. Bounds that leave the record can have a negative start.
pub data Span { start: Int, end: Int }

// Something that a pointer can reach, and how many of its bytes at worst. What lies outside a
// record may be the next element of an array, or a field of another record.
pub type Victim = before_record(Int) | field(Size, Int) | past_record(Int)

pub data Exposure { field: Size, victims: List<Victim> }

// Wherever the record is, a pointer to a protected field reaches all of that field, no byte of any
// other, and nothing outside the record.
pub spec fn is_safe(encoding: Encoding, layout: Layout) -> Bool {
  every at in 0..layout.places.size { is_field_safe(encoding, layout, at) }
}

pub spec fn is_field_safe(encoding: Encoding, layout: Layout, at: Int) -> Bool {
  field = layout.places.get(at) else return true
  every record: Offset {
    if field.member.is_protected and record % layout.align == 0 {
      is_confined(encoding, layout, at, record)
    }
  }
}

// The same, for one field, with the record at one address.
pub spec fn is_confined(encoding: Encoding, layout: Layout, at: Int, record: Int) -> Bool {
  field = layout.places.get(at) else return false
  base = encoding.base(record + field.offset, field.member.size) - record
  top = encoding.top(record + field.offset, field.member.size) - record
  0 <= base <= field.offset
    and field.offset + field.member.size <= top <= layout.size
    and every other_at, other in layout.places {
      other_at == at or other.offset + other.member.size <= base or top <= other.offset
    }
}

// Returns all that a pointer to the field can reach, over every address that the record may have.
pub fn bounds_of(encoding: Encoding, layout: Layout, placed: Placed) -> Span {
  reach = encoding.reach(placed.offset, placed.member.size, layout.align)
  Span { start: placed.offset - reach.before, end: placed.end() + reach.after }
}

// Returns the exposures in order of offset.
pub fn find_all(encoding: Encoding, layout: Layout) -> List<Exposure> {
  claim result.is_empty() == is_safe(encoding, layout)
  claim every found in result {
    any at, placed in layout.places {
      placed.member.field == found.field and not is_field_safe(encoding, layout, at)
    }
  }

  claim every at, placed in layout.places {
    is_field_safe(encoding, layout, at)
      or any found in result { found.field == placed.member.field }
  }

  var exposures = List<Exposure>()
  for at, placed in layout.places {
    if not is_exposed(encoding, layout, at) { continue }
    victims = victims_of(layout, at, bounds_of(encoding, layout, placed))
    exposures.push(Exposure { field: placed.member.field, victims })
  }

  exposures
}

// Bounds can't reach anything without passing over a next-door neighbor or an end of the record.
fn is_exposed(encoding: Encoding, layout: Layout, at: Size) -> Bool {
  require at < layout.places.size
  claim result == not is_field_safe(encoding, layout, at)

  places = layout.places[..]
  if not places[at].member.is_protected { return false }
  span = bounds_of(encoding, layout, places[at])
  room_start = if at == 0 { 0 } else { places[at - 1].end() }
  room_end: Int = if at + 1 == places.size { layout.size } else { places[at + 1].offset }
  span.start < room_start or span.end > room_end
}

fn victims_of(layout: Layout, at: Size, span: Span) -> List<Victim> {
  var victims = List<Victim>()
  if span.start < 0 { victims.push(:before_record(-span.start)) }

  first = layout.places.partition_point(other => other.end() <= span.start)
  for other_at in first..layout.places.size {
    other = layout.places[other_at]
    if other.offset >= span.end { break }
    if other_at == at { continue }
    reached = min(other.end(), span.end) - max(other.offset, span.start)
    victims.push(:field(other.member.field, reached))
  }

  if span.end > layout.size { victims.push(:past_record(span.end - layout.size)) }
  victims
}
