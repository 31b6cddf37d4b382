// Writes a file out again, with its changed records rewritten to declare their repaired layouts.
import ./layout { Layout }
import ./parser { Outline }
import ./records { Declarations, Record }

const line_endings = ascii_set("\r\n")

pub fn file(
  text: Str,
  outlines: [Outline],
  redeclared: Declarations,
  declared: [Layout],
  repaired: [Layout],
) -> Text {
  source = text.trim_prefix(parser.byte_order_mark)
  newline = first_line_ending(source)
  var output: Text = text[..text.size - source.size], copied: Size = 0
  for at, record in redeclared.records {
    if repaired[at] == declared[at] { continue }
    output.add(source[copied..outlines[at].whole.start])
    output.add(record_lines(source, outlines[at], record, repaired[at]).join(newline))
    copied = outlines[at].whole.end
  }

  output + source[copied..]
}

fn first_line_ending(source: Str) -> Str {
  at = source.bytes.find_in(line_endings) else return "\n"
  if source[at..].starts_with("\r\n") { "\r\n" } else { source[at..at + 1] }
}

// `record` is the new declaration, and `outline` is that of the old one.
fn record_lines(source: Str, outline: Outline, record: Record, repaired: Layout) -> List<Text> {
  comments = comments_around_fields(source, outline)
  align = if outline.has_align or record.align > 1 { " align {repaired.align}" } else { "" }
  ordered = if record.is_ordered { " ordered" } else { "" }
  var lines: List<Text> = ["record {record.name}{align}{ordered} \{{comments[0].line_end()}"]
  for at, field in record.fields {
    was = repaired.places[at].member.field
    extent = outline.fields[was]
    add_above(edit lines, field.pad_before, comments[was].above)
    lines.push("  {source[extent.start..extent.end]}{comments[was + 1].line_end()}")
  }

  add_above(edit lines, record.pad_at_end, comments[record.fields.size].above)
  lines.push("}")
  lines
}

fn add_above(edit lines: List<Text>, pad: Int, comments: [Str]) {
  if pad > 0 { lines.push("  pad {pad};") }
  for comment in comments { lines.push("  {comment}") }
}

// The comments after a field or the `{`, and before the next field or the `}`.
data Comments {
  beside: Str?,      // This one stays on the line of the field or `{` before it.
  above: List<Str>,  // These get lines of their own, above the field or `}` after them.
}

fn Comments.line_end(self) -> Text {
  if @beside is some(comment) { " {comment}" } else { "" }
}

// Returns the comments before each field, in the order declared, and then those before the `}`.
fn comments_around_fields(source: Str, outline: Outline) -> List<Comments> {
  var comments = List<Comments>(), start = outline.body.start
  for field in outline.fields {
    comments.push(comments_between(source[start..field.start]))
    start = field.end
  }

  comments.push(comments_between(source[start..outline.body.end]))

  // Comments from before the `{` also go above the first field.
  heading = source[outline.whole.start..outline.body.start]
  comments[0].above = comments_in(heading) + copy comments[0].above
  comments
}

fn comments_between(text: Str) -> Comments {
  var above = comments_in(text)
  (lead, rest) = text.cut('#')
  is_beside = rest is not none and lead.is_blank() and lead.bytes.find_in(line_endings) is none
  beside = if is_beside { some(above.remove(0)) } else { none }
  Comments { beside, above }
}

fn comments_in(text: Str) -> List<Str> {
  var comments = List<Str>()
  for line in text.split_in(line_endings) {
    if line.find('#') is some(at) { comments.push(line[at..]) }
  }

  comments
}
