// Makes small files of declarations, with tiny mantissas so that most arrays are rounded.
import random
import ./bounds { Encoding }
import ./helpers { parse, repair }
import ./plan
import ./records { Declarations, Field, Record, Scalar }

// The most that a sample may have.
pub data Scale { fields: Size = 6, items: Size = 70, gap: Size = 40, pad: Size = 0 }

pub const padded = Scale { pad: 40 }

// These are few and short enough to try in every order, and have little room before their pins.
pub const tiny = Scale { fields: 4, items: 20, gap: 8 }
pub const tiny_padded = Scale { ..tiny, pad: 8 }

// Every result can be laid out as declared.
pub fn declarations(seed: u64, has_pins: Bool, scale: Scale = Scale {}) -> Declarations {
  var rng = random.new(seed)
  encoding = Encoding { mantissa: 2 + rng.below(4), step: 1 + rng.below(3) }
  var made = Declarations { encoding, records: [] }
  for at in 0..1 + rng.below(3) {
    align = if rng.below(5) == 0 { 1 << rng.below(6) } else { 1 }
    made.records.push(Record { name: "R{at}", fields: [], align, is_ordered: rng.below(4) == 0 })
    for number in 0..1 + rng.below(scale.fields) {
      made.records[at].fields.push(field("f{number}", at, scale, edit rng))
      made.records[at].fields[number].pad_before = pad(scale, edit rng)
      if has_pins and rng.below(4) == 0 { pin_last_field(edit made, scale, edit rng) }
    }

    made.records[at].pad_at_end = pad(scale, edit rng)
  }

  made
}

// Returns a few small records, and then one of this many fields that may hold them. That one may be
// reordered, and up to about half of its fields are pinned, with little room to spare.
pub fn crowded(seed: u64, field_count: Size) -> Declarations {
  var rng = random.new(seed)
  var made = keys(edit rng)
  made.records.truncate(rng.below(2))
  (at, pins) = (made.records.size, rng.below(5))
  made.records.push(Record { name: "Crowded", fields: [] })
  for number in 0..field_count {
    var added = field("f{number}", at, tiny, edit rng)
    if rng.below(2) == 0 and added.element is :scalar(_) { added.element = :scalar(:u8) }
    made.records[at].fields.push(added)
    if rng.below(field_count) < pins { pin_last_field(edit made, tiny, edit rng) }
  }

  made
}

// Returns a few records that each have a protected array, and then several that hold earlier ones.
// Some of those pin what they hold, and some have just enough room for its repair.
pub fn nested(seed: u64) -> Declarations {
  var rng = random.new(seed)
  var made = keys(edit rng)
  first_holder = made.records.size
  for at in first_holder..first_holder + 3 + rng.below(4) {
    has_pins = rng.below(2) == 0
    made.records.push(Record { name: "R{at}", fields: [], is_ordered: true })
    for number in 0..1 + rng.below(3) {
      made.records[at].fields.push(held("f{number}", at, edit rng))
      if has_pins { pin_last_field(edit made, Scale {}, edit rng) }
    }

    if not has_pins and rng.below(2) == 0 { pin_end(edit made) }
  }

  made
}

// Returns a few records that each have a protected array, and then several ordered ones that hold
// earlier ones. Each has a pin that often leaves room only if the records in its way are aligned
// less, and may have a protected array or a pad after that.
pub fn tight_pins(seed: u64) -> Declarations {
  var rng = random.new(seed)
  var made = keys(edit rng)
  first_holder = made.records.size
  for at in first_holder..first_holder + 1 + rng.below(3) {
    lead = Field { name: "lead", element: :scalar(:u8), dimensions: [1 + rng.below(3)] }
    made.records.push(Record { name: "R{at}", fields: [lead], is_ordered: true })
    for number in 0..1 + rng.below(2) {
      made.records[at].fields.push(held("f{number}", at, edit rng))
    }

    pin_end(edit made, cap: 1 << rng.below(3))
    if rng.below(2) == 0 { made.records[at].fields.push(key(edit rng)) }
    made.records[at].pad_at_end = pad(padded, edit rng)
  }

  made
}

// Returns a few records that grow or shrink when they're repaired, and one that holds several of
// them. It often has just enough room before a pin, and so none while it's half repaired.
pub fn one_holder(seed: u64) -> Declarations {
  var rng = random.new(seed)
  var made = keys(edit rng)
  if rng.below(4) > 0 { made.records[0].fields = shrinking(edit rng) }

  at = made.records.size
  made.records.push(Record { name: "Holder", fields: [], is_ordered: rng.below(3) > 0 })
  for number in 0..2 + rng.below(3) {
    made.records[at].fields.push(
      if rng.below(4) == 0 {
        field("f{number}", at, tiny, edit rng)
      } else {
        held("f{number}", at, edit rng)
      }
    )
  }

  if rng.below(3) > 0 { pin_end(edit made) }
  made
}

// Returns three records, of which Tight and Ring both hold Key. In a few, Ring only rises above a
// cap once Tight is capped.
pub fn ring(seed: u64) -> Declarations {
  var rng = random.new(seed)
  (big, spare) = (1 + rng.below(70), 1 + rng.below(30))
  parse("""
    bounds mantissa {2 + rng.below(4)};
    record Key ordered \{ a: u8; big: u8[{big}] protected; b: u8; pad {spare}; }
    record Tight ordered \{
      tag: u8; key: Key; end: u8 at {big + spare + 3}; log: u8[{1 + rng.below(200)}] protected;
    }
    record Ring ordered \{ a: u8; key: Key protected; b: u8[{1 + rng.below(8)}]; }
    """)
}

// Returns a file of one of four kinds, by turns.
pub fn mixed(seed: u64) -> Declarations {
  match seed % 4 {
    0 => nested(seed)
    1 => one_holder(seed)
    2 => declarations(seed, has_pins: true, scale: tiny_padded)
    else => declarations(seed, has_pins: false, scale: padded)
  }
}

// Returns a record whose repair may fit in its gaps, though it would be smaller in another order.
pub fn wasteful(seed: u64) -> Record {
  var rng = random.new(~seed)
  fields: List<Field> = [
    Field { name: "a", element: :scalar(:u8) },
    key(edit rng),
    Field { name: "n", element: :scalar(:u64) },
    Field { name: "b", element: :scalar(:u8) },
  ]

  Record { name: "Wasteful", fields }
}

// Returns fields that end with an array which has no room to be padded. So they're likely to be
// reordered, which wins back the gaps before the words.
fn shrinking(edit rng: random.Rng) -> List<Field> {
  var fields = List<Field>()
  for at, scalar in [Scalar.u8, :u32, :u8, :u32, :u8, :u8] {
    fields.push(Field { name: "f{at}", element: :scalar(scalar) })
  }

  fields[5].dimensions = [3 + 4 * rng.below(5)]
  fields[5].is_protected = true
  fields
}

// Returns two or three records, each of one protected array.
fn keys(edit rng: random.Rng) -> Declarations {
  encoding = Encoding { mantissa: 2 + rng.below(2), step: 1 + rng.below(2) }
  var made = Declarations { encoding, records: [] }
  for at in 0..2 + rng.below(2) {
    made.records.push(Record { name: "R{at}", fields: [key(edit rng)] })
    if rng.below(8) == 0 { made.records[at].fields[0].pin = rng.below(tiny.gap) }
  }

  made
}

fn key(edit rng: random.Rng) -> Field {
  dimensions = List.filled(1, bounds.Length(1 + rng.below(tiny.items)))
  Field { name: "key", element: :scalar(:u8), dimensions, is_protected: true }
}

// Returns a field that holds one of the records so far, or two of it.
fn held(name: Str, record_count: Size, edit rng: random.Rng) -> Field {
  dimensions = List.filled(rng.below(2), bounds.Length(2))
  Field { name, element: :record(rng.below(record_count)), dimensions }
}

// Ends the last record with a pinned byte. If nothing in the file were pinned, that would leave
// just enough room for the fields before it, both as declared and as repaired under the cap.
fn pin_end(edit made: Declarations, cap: bounds.Alignment = bounds.address_space) {
  last = made.records.size - 1
  made.records[last].fields.push(Field { name: "end", element: :scalar(:u8) })
  var loose = copy made
  for edit record in loose.records {
    for edit unpinned in record.fields { unpinned.pin = none }
  }

  end = made.records[last].fields.size - 1
  made.records[last].fields[end].pin = max(
    plan.as_declared(made)[last].places[end].offset,
    repair(loose, cap).layouts[last].places[end].offset,
  ) catch _ {
    panic("a sample is valid, and only a pin gets one refused")
  }
}

fn field(name: Str, record_count: Size, scale: Scale, edit rng: random.Rng) -> Field {
  is_protected = rng.below(2) == 0
  if record_count > 0 and rng.below(3) == 0 {
    dimensions = List.filled_by(rng.below(3), _ => bounds.Length(1 + rng.below(2)))
    return Field { name, element: :record(rng.below(record_count)), dimensions, is_protected }
  }

  scalar = if rng.below(5) < 2 { Scalar.u8 } else { Scalar.all[rng.below(Scalar.all.size)] }
  dimensions = List.filled_by(rng.below(2), _ => bounds.Length(1 + rng.below(scale.items)))
  Field { name, element: :scalar(scalar), dimensions, is_protected }
}

fn pad(scale: Scale, edit rng: random.Rng) -> bounds.Offset {
  if scale.pad > 0 and rng.below(3) == 0 { 1 + rng.below(scale.pad) } else { 0 }
}

// Pins it where it falls, or somewhat later.
fn pin_last_field(edit made: Declarations, scale: Scale, edit rng: random.Rng) {
  layouts = plan.as_declared(made) catch _ { panic("a sample is valid") }
  record = made.records.size - 1
  last = made.records[record].fields.size - 1
  placed = layouts[record].places[last]
  made.records[record].fields[last].pin =
    placed.offset + placed.member.align * rng.below(2) * rng.below(scale.gap)
}

// Deals out the files' records in turn, and returns the one file and where each part's are in it.
pub fn shuffled(parts: [Declarations]) -> (Declarations, List<List<Size>>) {
  var whole = Declarations { encoding: parts[0].encoding, records: [] }
  var positions = List.filled(parts.size, List<Size>())
  for turn in 0..(parts.map(part => part.records.size).max() else 0) {
    for at, part in parts {
      var record = copy part.records.get(turn) else continue
      for edit field in record.fields {
        if field.element is :record(inner) { field.element = :record(positions[at][inner]) }
      }

      positions[at].push(whole.records.size)
      whole.records.push(record)
    }
  }

  (whole, positions)
}

// Returns a file of just these records, which have to be in order and include all that they hold.
pub fn only(file: Declarations, kept: [Size]) -> Declarations {
  var alone = Declarations { ..file, records: kept.map(at => copy file.records[at]) }
  for edit record in alone.records {
    for edit field in record.fields {
      if field.element is :record(inner) { field.element = :record(kept.count(at => at < inner)) }
    }
  }

  alone
}

// Writes the declarations out as a user would.
pub fn source(file: Declarations) -> Text {
  var text = "bounds mantissa {file.encoding.mantissa} step {file.encoding.step};\n"
  for record in file.records {
    text.add("record {record.name}")
    if record.align > 1 { text.add(" align {record.align}") }
    if record.is_ordered { text.add(" ordered") }
    text.add(" \{\n")
    for declared in record.fields {
      if declared.pad_before > 0 { text.add("  pad {declared.pad_before};\n") }
      text.add("  {declared.name}: {type_name(file, declared)}")
      if declared.is_protected { text.add(" protected") }
      if declared.pin is some(pin) { text.add(" at {pin}") }
      text.add(";\n")
    }

    if record.pad_at_end > 0 { text.add("  pad {record.pad_at_end};\n") }
    text.add("}\n")
  }

  text
}

pub fn type_name(file: Declarations, declared: Field) -> Text {
  element: Text = match declared.element {
    :scalar(scalar) => scalar.name
    :record(inner) => file.records[inner].name
  }

  element + declared.dimensions.map(count => "[{count}]").join("")
}
