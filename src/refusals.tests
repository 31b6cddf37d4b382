// Works out the slow way what a refusal should say, from the words of NOTES.md. It asks the program
// only whether a file is repaired, and with what alignments.
import server/scenarios { CommandResult, run_command }
import ./audit
import ./bounds { Alignment, address_space }
import ./command { with_tool }
import ./helpers { repair }
import ./records { Declarations, Field }
import ./refusal { Refusal }
import ./samples

// `holder` and `held` are positions in the file.
data Hold { holder: Size, field: Field, pin: Int, held: Size, align: Int }

fn Hold.shares_pin(self, other: Hold) -> Bool { @holder == other.holder and @field == other.field }

pub fn expected(
  file: Declarations,
  refused: Refusal,
  cap: Alignment = address_space,
) -> CommandResult {
  for at, declared in audit.as_in_c(file) {
    if declared.align <= cap { continue }
    stderr = "padbounds: found no repair: {file.records[at].name} is aligned to {declared.align} "
      + "as it's declared, but --max-align is {cap}\n"
    return CommandResult { exit_code: 1, stderr }
  }

  :misfit(:pin_too_early(member, pin, earliest)) =
    refused.reason else panic("only a pin is in the way")
  record = file.records[refused.record]
  expect record.fields[member.field].pin == pin and pin < earliest
  var line = "padbounds: found no repair: {record.name}.{record.fields[member.field].name} "
    + "is pinned at {pin}, but there's no room for it before {earliest}"
  if holds_on(file, refused.record, cap) is some(holds) and named(holds) is some(hold) {
    line.add("; {file.records[hold.holder].name}.{hold.field.name} is pinned at {hold.pin}, ")
    line.add("which keeps {file.records[hold.held].name} from being aligned to {hold.align}")
  }

  CommandResult { exit_code: 1, stderr: "{line}\n" }
}

// Returns each outside pin with each record that it holds down, in the order of the file, or none
// if the record is refused on its own too.
fn holds_on(file: Declarations, refused: Size, cap: Alignment = address_space) -> List<Hold>? {
  kept = inside(file, refused)
  alone = samples.only(file, kept)
  repairs = repair(alone, cap) catch _ { return none }
  var holds = List<Hold>()
  for holder, record in file.records {
    if kept.has(holder) { continue }
    for field in record.fields {
      (:record(inner), some(pin)) = (field.element, field.pin) else continue
      for position, held in kept {
        align = repairs.layouts[position].align
        if contains(file, inner, held) and pin % align != 0 {
          holds.push(Hold { holder, field, pin, held, align })
        }
      }
    }
  }

  holds
}

fn inside(file: Declarations, outer: Size) -> List<Size> {
  List.filled_by(file.records.size, at => Size(at)).filter(at => contains(file, outer, at))
}

fn contains(file: Declarations, outer: Size, inner: Size) -> Bool {
  outer == inner or file.records[outer].fields.any(field => {
    field.element is :record(between) and contains(file, between, inner)
  })
}

fn named(holds: [Hold]) -> Hold? {
  least = try holds.map(hold => allowed(hold.pin)).min()
  first = try holds.first_where(hold => allowed(hold.pin) == least)
  holds.last_where(hold => hold.shares_pin(first))
}

// Returns the most alignment that a pin other than 0 allows.
fn allowed(pin: Int) -> Int {
  if pin % 2 == 1 { 1 } else { 2 * allowed(pin / 2) }
}

// Names what's special about a refusal, to show that the drawn files have some of each kind.
fn kinds_of(file: Declarations, refused: Size) -> List<Text> {
  holds = holds_on(file, refused) else return ["refused on its own"]
  hold = named(holds) else return ["no pin holds it down"]
  :record(inner) = hold.field.element else panic("only a record is held down")
  by_it = holds.filter(other => other.shares_pin(hold))
  by_others = holds.filter(other => not other.shares_pin(hold))
  later = inside(file, refused).filter(at => at > hold.held)
  kinds: List<(Text, Bool)> = [
    ("an inner record is named", hold.held != refused),
    ("the holder comes first", hold.holder < refused),
    ("through an outside record", not contains(file, refused, inner)),
    ("an earlier pin allows more", not holds[0].shares_pin(hold)),
    ("a tie", by_others.any(other => allowed(other.pin) == allowed(hold.pin))),
    ("the last isn't the most aligned", by_it.any(other => other.align > hold.align)),
    ("a later record isn't held down", later.any(at => contains(file, inner, at))),
  ]

  kinds.filter(kind => kind.1).map(kind => kind.0)
}

test "a refusal names just the outside pin and the record that the model does" with scenarios {
  var seen = Map<Text, Int>()
  with_tool(() => {
    for seed in 0..10_000 {
      file = samples.nested(u64(seed))
      _ = repair(file) catch refused {
        expect run_command("", input: samples.source(file)) == expected(file, refused)
        for kind in kinds_of(file, refused.record) { seen.increment(kind) }
      }
    }
  })

  expect seen.size == 9
}

test "a refusal under a cap names just the outside pin that the model does" with scenarios {
  var other_words = 0, pins_named = 0
  with_tool(() => {
    for seed in 0..6000 {
      (file, cap) = (samples.nested(u64(seed)), 1 << (seed % 3))
      _ = repair(file, cap) catch refused {
        outcome = run_command("--max-align {cap}", input: samples.source(file))
        expect outcome == expected(file, refused, cap)
        if outcome != expected(file, refused) { other_words += 1 }
        if outcome.stderr.contains("which keeps") { pins_named += 1 }
      }
    }
  })

  expect other_words > 50 and pins_named > 50
}
