// Writes declarations out with odd spacing, comments and line endings between any two tokens, and
// remembers what went where. It calls none of the program's code.
import random
import ./records { Declarations, Field, Record }

pub data Written { text: Text, records: List<WrittenRecord> }

// `start` and `end` are offsets in the file.
pub data WrittenRecord {
  start: Size,
  end: Size = 0,
  has_align: Bool,
  fields: List<Text> = [],
  comments: List<Comment> = [],  // These are the ones that aren't in a field's text.
}

pub data Comment {
  text: Text,
  fields_above: Size,
  is_straight_after: Bool,  // It's just after the `{` or a field, on the same line.
}

type Writer { rng: random.Rng, text: Text = "", comment_count: Size = 0 }

pub fn write(file: Declarations, seed: u64) -> Written {
  var writer = Writer { rng: random.new(seed) }
  writer.text = writer.pick(["", "\u{feff}"])
  (mantissa, step) = (file.encoding.mantissa, file.encoding.step)
  _ = writer.tokens(["bounds", "mantissa", "{mantissa}", "step", "{step}", ";"])

  var records = List<WrittenRecord>()
  for record in file.records {
    _ = writer.space()
    records.push(writer.record(file, record))
  }

  _ = writer.space()
  writer.text.add(writer.pick(["", "# no ending"]))
  Written { text: writer.text, records }
}

fn Writer.record(edit self, file: Declarations, record: Record) -> WrittenRecord {
  has_align = record.align > 1 or @rng.below(4) == 0
  var written = WrittenRecord { start: @text.size, has_align }
  var heading: List<Text> = ["record", record.name]
  if has_align { heading.append(["align", @number(record.align)]) }
  if record.is_ordered {
    heading.insert(if @rng.below(2) == 0 { 2 } else { heading.size }, "ordered")
  }

  written.note(@tokens(heading + ["\{"]))

  for field in record.fields {
    @between_fields(edit written, field.pad_before)
    start = @text.size
    _ = @tokens(@field_tokens(file, field))
    written.fields.push(@text[start..])
  }

  @between_fields(edit written, record.pad_at_end)
  @text.add("}")
  written.end = @text.size
  written
}

fn Writer.field_tokens(edit self, file: Declarations, field: Field) -> List<Text> {
  element: Text = match field.element {
    :scalar(scalar) => scalar.name
    :record(inner) => file.records[inner].name
  }

  var tokens: List<Text> = [field.name, ":", element]
  for count in field.dimensions { tokens.append(["[", @number(count), "]"]) }
  if field.is_protected { tokens.push("protected") }
  if field.pin is some(pin) { tokens.append(["at", @number(pin)]) }
  tokens + [";"]
}

// Writes pads that add up to `total`, just after the `{` or a field.
fn Writer.between_fields(edit self, edit written: WrittenRecord, total: Int) {
  first = written.comments.size
  (comments, is_on_same_line) = @space()
  written.note(comments)
  if is_on_same_line { written.comments[first].is_straight_after = true }

  var left = total
  while left > 0 {
    size = if @rng.below(2) == 0 { left } else { 1 + @rng.below(left) }
    written.note(@tokens(["pad", @number(size), ";"]))
    written.note(@space().0)
    left -= size
  }
}

fn WrittenRecord.note(edit self, comments: [Text]) {
  for text in comments {
    @comments.push(Comment { text, fields_above: @fields.size, is_straight_after: false })
  }
}

// Returns the comments that it put between them.
fn Writer.tokens(edit self, tokens: [Text]) -> List<Text> {
  var comments = List<Text>()
  for at, token in tokens {
    if at > 0 {
      if @rng.below(6) == 0 { comments.append(@space().0) }
      @text.add(" ")
    }

    @text.add(token)
  }

  comments
}

// Writes something that the parser skips, or nothing. Returns the comments, and whether one is on
// the line that it began on.
fn Writer.space(edit self) -> (List<Text>, Bool) {
  var comments = List<Text>(), is_first_line = true, is_on_same_line = false
  for _ in 0..@rng.below(4) {
    @text.add(@pick(["", " ", "\t  ", "\u{c}"]))
    if @rng.below(3) == 0 { continue }
    if @rng.below(2) == 0 {
      @comment_count += 1
      comment = "#{@comment_count}{@pick(["", " é \t", " } # \{", " pad 1; a: u8;"])}"
      @text.add(comment)
      comments.push(comment)
      if is_first_line { is_on_same_line = true }
    }

    @text.add(@pick(["\n", "\r\n", "\r"]))
    is_first_line = false
  }

  (comments, is_on_same_line)
}

fn Writer.number(edit self, value: Int) -> Text { @pick(["{value}", "0x{value.hex(1)}"]) }

fn Writer.pick(edit self, choices: [Text]) -> Text { choices[@rng.below(choices.size)] }
