// Reads the command's report back, as a user would. It calls none of the program's code.

// A line of a table, with a cell that may be empty under each heading.
pub data Row {
  offset: Int,
  was: Text = "",
  size: Int,
  cost: Text = "",
  inner: Text = "",
  field: Text,
  type_name: Text = "",
  bounds: Text = "",
  notes: Text = "",
}

// What's printed about one record. The size and alignment are the ones that it ends up with.
pub data Section { summary: List<Text>, size: Int, align: Int, rows: List<Row> }

const headings: List<Text> = [
  "offset", "was", "size", "cost", "inner", "field", "type", "bounds", "notes",
]

pub fn sections(report: Str) -> List<Section> {
  report.split_text("\n\n").map(text => section(text.lines()))
}

fn section(lines: [Str]) -> Section {
  top = lines.find_where(line => line.trim().starts_with("offset")) else panic("there's no table")
  if lines[top].words().map(word => "{word}") != headings { panic("the headings are wrong") }

  // Both lines read like "declared: 1004 bytes aligned to 2".
  shape = if lines[top - 1] == "repaired: no change" { lines[1] } else { lines[top - 1] }
  words = shape.words().list()
  Section {
    summary: lines[..top].map(line => "{line}"),
    size: number(words[1]),
    align: number(words[5]),
    rows: lines[top + 1..].map(line => row(lines[top], line)),
  }
}

// A number ends where its heading does, and the cells after the numbers start where theirs do.
fn row(heading_line: Str, line: Str) -> Row {
  var cells = List<Text>(), start = 0
  for at, heading in headings {
    end = match at {
      0..=4 => column_of(heading_line, heading) + heading.size
      5..=7 => column_of(heading_line, headings[at + 1])
      else => line.size
    }

    cells.push(line[min(start, line.size)..min(end, line.size)].trim())
    start = end
  }

  Row {
    offset: number(cells[0]),
    was: cells[1],
    size: number(cells[2]),
    cost: cells[3],
    inner: cells[4],
    field: cells[5],
    type_name: cells[6],
    bounds: cells[7],
    notes: cells[8],
  }
}

fn column_of(heading_line: Str, heading: Str) -> Int {
  heading_line.find_bytes(heading) else panic("a heading is missing")
}

fn number(cell: Str) -> Int { cell.to_int() else panic("a cell isn't a number") }
