// What the rest of a file asks of each record's repair. A record that's aligned less is still safe,
// since its protected fields are padded to make up for it.
import ./bounds { Alignment, address_space }
import ./nesting { held_by }
import ./records { Record }

pub data Limit {
  most_align: Alignment = address_space,
  is_cramped: Bool = false,  // Every byte counts, so it's reordered even if it hasn't grown.
}

pub fn Limit.lower_to(edit self, align: Alignment) { @most_align = min(@most_align, align) }

// Limits each record to the most that the file's pins let it be aligned to. A record that's pinned
// at 12 in another can only be aligned to 4.
pub fn for_pins(records: [Record]) -> List<Limit> {
  var limits = List.filled(records.size, Limit {})
  for pin in nesting.pins_in(records) { limits[pin.inner].lower_to(pin.most_align()) }
  pass_inward(records, edit limits)
  limits
}

// A record is aligned as far as those inside it are, so its limit is theirs too.
pub fn pass_inward(records: [Record], edit limits: [Limit]) {
  for at, record in reverse records {
    for inner in held_by(record.fields) { limits[inner].lower_to(limits[at].most_align) }
  }
}
