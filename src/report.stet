// Words the results for a person.
import unicode
import ./exposure { Exposure }
import ./layout { Layout }
import ./plan { Refusal }
import ./records { Declarations, Field, Record }

pub fn layouts(declarations: Declarations, declared: [Layout]) -> Text {
  var text = ""
  for at, record in declarations.records {
    if at > 0 { text.add("\n") }
    text.add("{record.name}: {shape(declared[at])}\n")
    var rows: List<List<Text>> = [["offset", "size", "field", "type"]]
    for placed in declared[at].places {
      field = record.fields[placed.member.field]
      rows.push([
        "{placed.offset}",
        "{placed.member.size}",
        field.name,
        type_of(field, declarations),
      ])
    }

    text.add(unicode.format_table(rows, [:right, :right]))
  }

  text
}

// Returns a line for each exposure, so it's empty if there are none.
pub fn exposures(declarations: Declarations, declared: [Layout]) -> Text {
  var text = ""
  for at, record in declarations.records {
    for found in exposure.find_all(declarations.encoding, declared[at]) {
      text.add("{record.name}.{exposure_line(record, found)}\n")
    }
  }

  text
}

fn exposure_line(record: Record, found: Exposure) -> Text {
  victims = found.victims.map(victim => match victim {
    :before_record(count) => "{bytes(count)} before the record"
    :field(field, count) => "{bytes(count)} of {record.fields[field].name}"
    :past_record(count) => "{bytes(count)} past the record"
  })

  "{record.fields[found.field].name} can reach {victims.join(", ")}"
}

pub fn refusal(declarations: Declarations, refused: Refusal) -> Text {
  record = declarations.records[refused.record]
  match refused.misfit {
    :too_large => "{record.name} doesn't fit in 2^48 bytes"
    :pin_misaligned(member, pin) =>
      "{record.name}.{record.fields[member.field].name} is pinned at {pin}, "
        + "which isn't a multiple of its alignment, {member.align}"
    :pin_too_early(member, pin, earliest) =>
      "{record.name}.{record.fields[member.field].name} is pinned at {pin}, "
        + "but there's no room for it before {earliest}"
  }
}

fn shape(layout: Layout) -> Text { "{bytes(layout.size)} aligned to {layout.align}" }

fn bytes(count: Int) -> Text {
  if count == 1 { "1 byte" } else { "{count} bytes" }
}

fn type_of(field: Field, declarations: Declarations) -> Text {
  var text: Text = match field.element {
    :scalar(scalar) => scalar.name
    :record(inner) => declarations.records[inner].name
  }

  for count in field.dimensions { text.add("[{count}]") }
  text
}
