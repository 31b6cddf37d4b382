// Which records hold which, and where they pin them. A record is named by its position in the file.
import ./bounds { Length }
import ./records { Field, Record }

// Returns the records that these fields hold, alone or in arrays, but not those inside them.
pub fn held_by(fields: [Field]) -> List<Size> {
  claim every inner in result {
    any field in fields { field.element == :record(inner) }
  }

  fields.filter_map(field => if field.element is :record(inner) { inner } else { none })
}

// Returns the records that hold each record.
pub fn holders_of(records: [Record]) -> List<List<Size>> {
  var holders = List.filled(records.size, List<Size>())
  for at, record in records {
    for inner in held_by(record.fields) { holders[inner].push(at) }
  }

  holders
}

// Returns whether each record is marked, or is tied to one that is. Two records are tied if one
// holds the other, or if both are tied to a third.
pub fn tied_to(records: [Record], holders: [List<Size>], is_marked: [Bool]) -> List<Bool> {
  var is_tied = List.filled(records.size, false), waiting = List<Size>()
  for at in 0..records.size {
    if is_marked[at] { waiting.push(at) }
  }

  while waiting.pop() is some(at) {
    if is_tied[at] { continue }
    is_tied[at] = true
    waiting.extend(holders[at])
    waiting.append(held_by(records[at].fields))
  }

  is_tied
}

// `record` pins its `field`, whose elements are the record `inner`. Those are all positions.
pub data Pin { record: Size, field: Size, offset: Length, inner: Size }

pub spec fn Pin.is_in(self, records: [Record]) -> Bool {
  record = records.get(@record) else return false
  field = record.fields.get(@field) else return false
  field.pin == @offset and field.element == :record(@inner)
}

// Returns the most that the pinned record can be aligned to, which is 4 for a pin at 12.
pub fn Pin.most_align(self) -> Int { 1 << @offset.trailing_zeros() }

// Returns the pins that limit a record's alignment, in the order of the file. One at 0 doesn't.
pub fn pins_in(records: [Record]) -> List<Pin> {
  claim every pin in result { pin.is_in(records) }

  var pins = List<Pin>()
  for at, record in records {
    for number, field in record.fields {
      if field.element is :record(inner) and field.pin is some(offset) and offset > 0 {
        pins.push(Pin { record: at, field: number, offset, inner })
      }
    }
  }

  pins
}
