// What a file declares: the bounds encoding, and the records.
import ./bounds { Alignment, Encoding, Length, Offset }

pub table Scalar | size: Alignment {
  u8             | 1
  i8             | 1
  u16            | 2
  i16            | 2
  u32            | 4
  i32            | 4
  f32            | 4
  u64            | 8
  i64            | 8
  f64            | 8
  ptr            | 8
}

// A record is named by its position in the file, which is before that of any record that holds it.
pub type Element = scalar(Scalar) | record(Size)

pub data Field {
  name: Text,
  element: Element,
  dimensions: List<Length> = [],  // This is empty unless the field is an array.
  is_protected: Bool = false,
  pin: Offset? = none,
  pad_before: Offset = 0,  // The total of the pads between this field and the one above it.
}

pub data Record {
  name: Text,
  fields: List<Field>,
  align: Alignment = 1,      // The record is aligned to at least this.
  is_ordered: Bool = false,  // Its fields may not be reordered.
  pad_at_end: Offset = 0,    // The total of the pads after its last field.
}

pub data Declarations { encoding: Encoding, records: List<Record> }
