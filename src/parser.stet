// Reads a file of declarations. README.md describes the format.
import scan { Scanner }
import ./bounds { Alignment, Encoding, Length, Mantissa, Offset, Step }
import ./records { Declarations, Element, Field, Record, Scalar }

const word_bytes = ascii_set_where(c => c is 'a'..='z' | 'A'..='Z' | '0'..='9' | '_')
pub const byte_order_mark = "\u{feff}"

// Byte offsets in the text, counted from after any byte-order mark.
pub data Extent { start: Size, end: Size }

// How a record was written.
pub data Outline {
  whole: Extent,         // From the word `record` through the `}`.
  body: Extent,          // What's between the braces.
  fields: List<Extent>,  // Each is from the field's name through its `;`.
  has_align: Bool,       // This is true even for `align 1`.
}

// Returns the declarations, and passes on each record's outline in turn.
pub fn parse_and_outline(text: Str, note: fn(Outline)) -> Declarations {
  // The scanner only ends a line at LF, so a comment would run on past a lone CR. Each ending keeps
  // its length, so that offsets in `source` are right for the text too.
  source = text.trim_prefix(byte_order_mark).replace("\r\n", " \n").replace("\r", "\n")
  var scanner = scan.new(source, scan.Comments { line: "#" })
  encoding = parse_encoding(edit scanner)

  var records = List<Record>(), types = Map<Text, Element>()
  for scalar in Scalar.all { types[scalar.name] = :scalar(scalar) }
  while scanner.skip_to_token() is not none {
    (record, outline) = parse_record(edit scanner, types)
    types[record.name] = :record(records.size)
    records.push(record)
    note(outline)
  }

  Declarations { encoding, records }
}

fn parse_encoding(edit scanner: Scanner) -> Encoding {
  expect_keyword(edit scanner, "bounds")
  expect_keyword(edit scanner, "mantissa")
  mantissa = parse_number(edit scanner, "a mantissa of 2 to 48 bits", n => Mantissa.of(n))

  var encoding = Encoding { mantissa }
  if scanner.eat_keyword("step", word_bytes) {
    encoding.step = parse_number(edit scanner, "a step from 1 to 4", n => Step.of(n))
  }

  scanner.expect_token(";")
  encoding
}

fn parse_record(edit scanner: Scanner, types: Map<Text, Element>) -> (Record, Outline) {
  start = scanner.offset()
  expect_keyword(edit scanner, "record")
  (name, name_at) = parse_name(edit scanner, "a record's name")
  if types.has(name) {
    fail scanner.error_at(name_at, "there's already a type named {name}")
  }

  var align: Alignment? = none, is_ordered = false
  loop {
    if not is_ordered and scanner.eat_keyword("ordered", word_bytes) {
      is_ordered = true
    } else if align is none and scanner.eat_keyword("align", word_bytes) {
      align = parse_number(edit scanner, "a power of two up to 2^48", n => Alignment.of(n))
    } else {
      break
    }
  }

  scanner.expect_token("\{")
  body_start = scanner.offset()
  var fields = List<Field>(), extents = List<Extent>(), names = Set<Text>(), pad: Offset = 0
  while not scanner.eat_token("}") {
    (field_name, at) = parse_name(edit scanner, "a field's name or \"}\"")
    if field_name == "pad" and scanner.skip_to_token() != ':' {
      pad = Offset.of(pad + parse_count(edit scanner))
        else fail scanner.error_at(at, "{name} doesn't fit in 2^48 bytes")
      scanner.expect_token(";")
      continue
    }

    if names.has(field_name) {
      fail scanner.error_at(at, "{name} already has a field named {field_name}")
    }

    names.add(field_name)
    fields.push(parse_field(edit scanner, field_name, pad, types))
    extents.push(Extent { start: at, end: scanner.offset() })
    pad = 0
  }

  if fields.is_empty() { fail scanner.error_at(name_at, "{name} has no fields") }
  outline = Outline {
    whole: Extent { start, end: scanner.offset() },
    body: Extent { start: body_start, end: scanner.offset() - 1 },
    fields: extents,
    has_align: align is not none,
  }

  (Record { name, fields, align: align else 1, is_ordered, pad_at_end: pad }, outline)
}

// Reads what follows a field's name.
fn parse_field(
  edit scanner: Scanner,
  name: Str,
  pad_before: Offset,
  types: Map<Text, Element>,
) -> Field {
  scanner.expect_token(":")
  (type_name, at) = parse_name(edit scanner, "a type")
  element = types.get(type_name)
    else fail scanner.error_at(at, "no type named {type_name} is declared before this record")

  var field = Field { name, element, pad_before }
  while scanner.eat_token("[") {
    field.dimensions.push(parse_count(edit scanner))
    scanner.expect_token("]")
  }

  loop {
    if not field.is_protected and scanner.eat_keyword("protected", word_bytes) {
      field.is_protected = true
    } else if field.pin is none and scanner.eat_keyword("at", word_bytes) {
      field.pin = parse_number(edit scanner, "an offset from 0 to 2^48", n => Offset.of(n))
    } else {
      break
    }
  }

  scanner.expect_token(";")
  field
}

fn expect_keyword(edit scanner: Scanner, keyword: Str) {
  if not scanner.eat_keyword(keyword, word_bytes) { fail scanner.error("expected \"{keyword}\"") }
}

// Returns the next word, which may be empty, and where it starts.
fn next_word(edit scanner: Scanner) -> (Text, Size) {
  _ = scanner.skip_to_token()
  at = scanner.offset()
  (scanner.eat_word(word_bytes), at)
}

fn parse_name(edit scanner: Scanner, expected: Str) -> (Text, Size) {
  (word, at) = next_word(edit scanner)
  if word.is_empty() or word[0].is_digit() { fail scanner.error_at(at, "expected {expected}") }
  (word, at)
}

fn parse_count(edit scanner: Scanner) -> Length {
  parse_number(edit scanner, "a count from 1 to 2^48", n => Length.of(n))
}

// Reads a decimal or hexadecimal number, which `in_range` has to accept.
fn parse_number<T>(edit scanner: Scanner, expected: Str, in_range: fn(Int) -> T?) -> T {
  (word, at) = next_word(edit scanner)
  parsed = if word.strip_prefix("0x") is some(digits) {
    digits.parse_digits(16)
  } else {
    word.parse_digits(10)
  }

  number = parsed else fail scanner.error_at(at, "expected {expected}")
  in_range(number) else fail scanner.error_at(at, "expected {expected}")
}
