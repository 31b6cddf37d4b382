// Words the results for a person.
import unicode
import ./bounds { Encoding }
import ./exposure { Exposure }
import ./layout { Layout, Misfit, Placed }
import ./outside { Hold }
import ./plan { Repairs }
import ./records { Declarations, Field, Record }
import ./refusal { Refusal }

const headings: List<Text> = [
  "offset", "was", "size", "cost", "inner", "field", "type", "bounds", "notes",
]

pub fn repairs(declarations: Declarations, declared: [Layout], outcome: Repairs) -> Text {
  var text = ""
  for at, record in declarations.records {
    if at > 0 { text.add("\n") }
    text.add(summary(declarations.encoding, record, declared[at], outcome.layouts[at]))
    text.add(field_table(declarations, at, declared, outcome))
  }

  text
}

fn summary(encoding: Encoding, record: Record, declared: Layout, repaired: Layout) -> Text {
  var text = "record {record.name}\ndeclared: {shape(declared)}\n"
  for found in exposure.find_all(encoding, declared) {
    text.add("exposure: {exposure_line(record, found)}\n")
  }

  if repaired == declared { return text + "repaired: no change\n" }
  text + "repaired: {shape(repaired)} ({signed(repaired.size - declared.size)})\n"
}

fn field_table(declarations: Declarations, at: Size, declared: [Layout], outcome: Repairs) -> Text {
  repaired = outcome.layouts[..]
  var rows: List<List<Text>> = [headings], end = 0
  for placed in repaired[at].places {
    if placed.offset > end { rows.push(padding_row(end, placed.offset)) }
    end = placed.end()

    field = declarations.records[at].fields[placed.member.field]
    cost = outcome.costs[at][placed.member.field]
    rows.push([
      "{placed.offset}",
      "{declared[at].places[placed.member.field].offset}",
      "{placed.member.size}",
      if field.is_protected { "{cost.own}" } else { "" },
      if field.element is :record(_) { "{cost.inner}" } else { "" },
      field.name,
      type_of(field, declarations),
      bounds_cell(declarations.encoding, repaired[at], placed),
      notes_cell(field, declared, repaired),
    ])
  }

  if repaired[at].size > end { rows.push(padding_row(end, repaired[at].size)) }
  unicode.format_table(rows, [:right, :right, :right, :right, :right])
}

fn padding_row(start: Int, end: Int) -> List<Text> {
  ["{start}", "", "{end - start}", "", "", "(padding)"]
}

fn bounds_cell(encoding: Encoding, layout: Layout, placed: Placed) -> Text {
  if not placed.member.is_protected { return "" }
  span = exposure.bounds_of(encoding, layout, placed)
  if span.end - span.start == placed.member.size { "exact" } else { "{span.start}..{span.end}" }
}

fn notes_cell(field: Field, declared: [Layout], repaired: [Layout]) -> Text {
  var notes = List<Text>()
  if field.pin is not none { notes.push("pinned") }
  if field.element is :record(inner) and not field.dimensions.is_empty() {
    (was, stride) = (declared[inner].size, repaired[inner].size)
    notes.push(if stride == was { "stride {stride}" } else { "stride {stride} (was {was})" })
  }

  notes.join(", ")
}

// Returns a line for each exposure, so it's empty if there are none.
pub fn exposures(declarations: Declarations, declared: [Layout]) -> Text {
  var text = ""
  for at, record in declarations.records {
    for found in exposure.find_all(declarations.encoding, declared[at]) {
      text.add("{record.name}.{exposure_line(record, found)}\n")
    }
  }

  text
}

fn exposure_line(record: Record, found: Exposure) -> Text {
  victims = found.victims.map(victim => match victim {
    :before_record(count) => "{bytes(count)} before the record"
    :field(field, count) => "{bytes(count)} of {record.fields[field].name}"
    :past_record(count) => "{bytes(count)} past the record"
  })

  "{record.fields[found.field].name} can reach {victims.join(", ")}"
}

pub fn no_repair(declarations: Declarations, refused: Refusal, cause: Hold?) -> Text {
  text = "found no repair: {refusal(declarations, refused)}"
  hold = cause else return text
  holder = declarations.records[hold.pin.record]
  "{text}; {holder.name}.{holder.fields[hold.pin.field].name} is pinned at {hold.pin.offset}, "
    + "which keeps {declarations.records[hold.held].name} from being aligned to {hold.align}"
}

pub fn refusal(declarations: Declarations, refused: Refusal) -> Text {
  record = declarations.records[refused.record]
  match refused.reason {
    :misfit(misfit) => misfit_line(record, misfit)
    :above_cap(declared, cap) =>
      "{record.name} is aligned to {declared} as it's declared, but --max-align is {cap}"
  }
}

fn misfit_line(record: Record, misfit: Misfit) -> Text {
  match misfit {
    :too_large => "{record.name} doesn't fit in 2^48 bytes"
    :pin_misaligned(member, pin) =>
      "{record.name}.{record.fields[member.field].name} is pinned at {pin}, "
        + "which isn't a multiple of its alignment, {member.align}"
    :pin_too_early(member, pin, earliest) =>
      "{record.name}.{record.fields[member.field].name} is pinned at {pin}, "
        + "but there's no room for it before {earliest}"
  }
}

fn shape(layout: Layout) -> Text { "{bytes(layout.size)} aligned to {layout.align}" }

fn signed(count: Int) -> Text {
  if count < 0 { "{count}" } else { "+{count}" }
}

fn bytes(count: Int) -> Text {
  if count == 1 { "1 byte" } else { "{count} bytes" }
}

fn type_of(field: Field, declarations: Declarations) -> Text {
  var text: Text = match field.element {
    :scalar(scalar) => scalar.name
    :record(inner) => declarations.records[inner].name
  }

  for count in field.dimensions { text.add("[{count}]") }
  text
}
