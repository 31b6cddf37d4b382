// These tests give drawn files to the real main, and judge what it prints by the slow model.
import server/scenarios { CommandResult, run_command }
import ./audit { Place, Sketch }
import ./command { with_tool }
import ./cost { Cost }
import ./helpers { repair }
import ./printout { Row, Section }
import ./refusals
import ./samples

test "--check lists each byte that the model machine can reach, and no other" with scenarios {
  scale = each(samples.Scale {}, samples.padded)
  var exposures_seen = 0
  with_tool(() => {
    for seed in 0..1000 {
      file = samples.declarations(u64(seed), has_pins: seed % 2 == 0, scale)
      var stdout = ""
      for at, declared in audit.as_in_c(file) {
        for line in expected_exposures(file, at, declared) {
          stdout.add("{file.records[at].name}.{line}\n")
          exposures_seen += 1
        }
      }

      expect run_command("--check", input: samples.source(file))
        == CommandResult { exit_code: if stdout.is_empty() { 0 } else { 1 }, stdout }
    }
  })

  expect exposures_seen > 1000
}

test "the printed layouts break no rule, and all that's said of them is true" with scenarios {
  scale = each(samples.Scale {}, samples.padded)
  var reports = 0
  with_tool(() => {
    for seed in 0..1000 {
      file = samples.declarations(u64(seed), has_pins: seed % 2 == 0, scale)
      outcome = run_command("", input: samples.source(file))
      planned = repair(file) catch refused {
        expect outcome == refusals.expected(file, refused)
        continue
      }

      reports += 1
      expect outcome.exit_code == 0 and outcome.stderr == ""
      expect_true_report(file, printout.sections(outcome.stdout), planned)
    }
  })

  expect reports > 700
}

test "a capped report is as true, and has no layout above the cap, nor does --emit" with scenarios {
  var changed = 0
  with_tool(() => {
    for seed in 0..1500 {
      file = samples.declarations(u64(seed), has_pins: seed % 2 == 0, scale: samples.padded)
      (input, cap) = (samples.source(file), 1 << (seed % 5))
      outcome = run_command("--max-align {cap}", input)
      emitted = run_command("--emit --max-align {cap}", input)
      planned = repair(file, cap) catch refused {
        expect outcome == refusals.expected(file, refused, cap) and emitted == outcome
        continue
      }

      expect outcome.exit_code == 0 and outcome.stderr == ""
      sections = printout.sections(outcome.stdout)
      expect_true_report(file, sections, planned)
      expect sections.all(section => section.align <= cap)
      if outcome != run_command("", input) { changed += 1 }

      // With no cap, what's emitted is left alone, and has the capped layouts.
      expect run_command("--emit", input: emitted.stdout) == emitted
      expect printout.sections(run_command("", input: emitted.stdout).stdout).map(shape_of)
        == sections.map(shape_of)
    }
  })

  expect changed > 100
}

fn shape_of(section: Section) -> (Int, Int, List<(Text, Int, Int)>) {
  (section.size, section.align, section.rows.map(row => (copy row.field, row.offset, row.size)))
}

// The offsets are taken from the printed rows. The model doesn't say which field pays for what, so
// each cost is compared with the plan's, and only their total with the printed growth.
fn expect_true_report(file: Declarations, sections: [Section], planned: Repairs) {
  expect sections.size == file.records.size
  declared = audit.as_in_c(file)
  printed = List.filled_by(sections.size, at => sketch_of(file.records[at], sections[at]))
  expect printed == audit.sketches(planned.layouts)

  for at, section in sections {
    expect audit.fault(file, printed, at) == none
    expect not audit.exposes(file, printed, at)
    expect section.summary == expected_summary(file, at, declared[at], printed[at])
    expect section.rows == expected_rows(file, at, declared, printed, planned.costs[at])
    expect section.rows.sum(row => (row.cost.to_int() else 0) + (row.inner.to_int() else 0))
      == max(0, section.size - declared[at].size)
  }
}

fn sketch_of(record: Record, section: Section) -> Sketch {
  places = section.rows.filter(row => row.field != "(padding)").map(row => Place {
    field: record.fields.find_where(field => field.name == row.field) else panic("no such field"),
    offset: row.offset,
    size: row.size,
  })

  Sketch { size: section.size, align: section.align, places }
}

fn expected_summary(file: Declarations, at: Size, declared: Sketch, now: Sketch) -> List<Text> {
  var lines: List<Text> = [
    "record {file.records[at].name}",
    "declared: {in_bytes(declared.size)} aligned to {declared.align}",
  ]

  for line in expected_exposures(file, at, declared) { lines.push("exposure: {line}") }
  growth = now.size - declared.size
  sign = if growth < 0 { "-" } else { "+" }
  lines.push(
    if now == declared {
      "repaired: no change"
    } else {
      "repaired: {in_bytes(now.size)} aligned to {now.align} ({sign}{growth.abs()})"
    }
  )

  lines
}

// Counts the bytes that each protected field's bounds take in, one at a time.
fn expected_exposures(file: Declarations, at: Size, declared: Sketch) -> List<Text> {
  fields = file.records[at].fields[..]
  var lines = List<Text>()
  for place in declared.places {
    if not fields[place.field].is_protected { continue }
    (low, high) = audit.widest_bounds(file, declared.align, place.offset, place.end())
    var reached = Map<Text, Int>()
    for byte in low..high {
      if byte < 0 {
        reached.increment("before the record")
      } else if byte >= declared.size {
        reached.increment("past the record")
      } else if declared.places.first_where(other => other.offset <= byte < other.end())
          is some(owner) {
        if owner != place { reached.increment("of {fields[owner.field].name}") }
      }
    }

    if reached.is_empty() { continue }
    victims = reached.map((victim, count) => "{in_bytes(count)} {victim}")
    lines.push("{fields[place.field].name} can reach {victims.join(", ")}")
  }

  lines
}

fn expected_rows(
  file: Declarations,
  at: Size,
  declared: [Sketch],
  printed: [Sketch],
  costs: [Cost],
) -> List<Row> {
  var rows = List<Row>(), end = 0
  for place in printed[at].places {
    rows.append(expected_padding(end, place.offset))
    end = place.end()

    field = file.records[at].fields[place.field]
    var row = Row {
      offset: place.offset,
      was: "{declared[at].places[place.field].offset}",
      size: place.size,
      field: field.name,
      type_name: samples.type_name(file, field),
    }

    if field.is_protected {
      (low, high) = audit.widest_bounds(file, printed[at].align, place.offset, end)
      row.bounds = if low == place.offset and high == end { "exact" } else { "{low}..{high}" }
      row.cost = "{costs[place.field].own}"
    }

    var notes = List<Text>()
    if field.pin is not none { notes.push("pinned") }
    if field.element is :record(inner) {
      row.inner = "{costs[place.field].inner}"
      (was, stride) = (declared[inner].size, printed[inner].size)
      change = if stride == was { "" } else { " (was {was})" }
      if not field.dimensions.is_empty() { notes.push("stride {stride}{change}") }
    }

    row.notes = notes.join(", ")
    rows.push(row)
  }

  rows + expected_padding(end, printed[at].size)
}

fn expected_padding(start: Int, end: Int) -> List<Row> {
  if start == end {
    []
  } else {
    [Row { offset: start, size: end - start, field: "(padding)" }]
  }
}

fn in_bytes(count: Int) -> Text {
  if count == 1 { "1 byte" } else { "{count} bytes" }
}
