import ./helpers { declare, parse, repair }

// Describes the hold on the record that's refused, if there's one.
fn hold_in(file: Declarations, cap: Alignment = address_space) -> Text? {
  _ = repair(file, cap) catch refused {
    hold = try hold_on(file, refused.record, cap)
    holder = file.records[hold.pin.record]
    name = "{holder.name}.{holder.fields[hold.pin.field].name}"
    return "{name} keeps {file.records[hold.held].name} from {hold.align}"
  }

  panic("the file is repaired")
}

test "the last record that a pin holds down is named, and not the most aligned" {
  expect hold_in(declare(`
    record Large { big: u8[2000] protected; }
    record Small { big: u8[1000] protected; }
    record Plain { tag: u8[8]; }
    record Bundle { large: Large; small: Small; plain: Plain; }
    record Holder { bundle: Bundle at 2; }
    record Tight ordered { large: Large; small: Small; plain: Plain; end: u8 at 3008; }
    `))
    == "Holder.bundle keeps Small from 4"
}

// Alone, A would be aligned to 8. B's own pin at 4 isn't an outside one.
test "an inner record's alignment is the one that it has in the refused record's repair" {
  expect hold_in(declare(`
    record A { big: u8[2000] protected; }
    record B { a: A at 4; b: u8 at 2012; }
    record C { a: A at 2; }
    `))
    == "C.a keeps A from 4"
}

// Even on its own, Tight only fits once Loose is reordered.
test "a record counts as repaired on its own even if those inside it have to give way" {
  file = declare(`
    record Key { big: u8[1001] protected; }
    record Loose { a: u8; big: u8[1001] protected; b: u64; c: u8; }
    record Tight ordered { keys: Key[2]; tag: u8[6]; loose: Loose; end: u8 at 3032; }
    record Odd { key: Key at 1; }
    `)
  expect hold_in(file) == "Odd.key keeps Key from 4"
}

test "a record that's too large only because of an outside pin has that pin named" {
  expect hold_in(declare(`
    record A { big: u8[1000] protected; }
    record B { all: A[281474976710]; }
    record C { a: A at 0x800000000001; }
    `))
    == "C.a keeps A from 4"
}

// Key is aligned less so that Pair fits in Pairs, and then it's too large for Keys.
test "no pin is named if none holds the record down, though it's repaired on its own" {
  key = `bounds mantissa 2; record Key { key: u8[6] protected; }`
  others = `
    record Pair { keys: Key[2] at 0; tag: u8 at 42; }
    record Pairs ordered { first: Pair; second: Pair; end: u8 at 86; }
    record Even { key: Key at 2; }
    `
  keys = `record Keys ordered { keys: Key[2]; end: u8 at 12; }`
  expect hold_in(parse(key + others + keys)) == none
  expect repair(parse(key + keys)).layouts[0].align == 2
}

test "no pin is named if the cap would refuse the record on its own too" {
  file = declare(`
    record Frame { body: u8[1500] protected at 0; crc: u16; }
    record Slot { f: Frame at 2; }
    `)
  expect hold_in(file, 8) == "Slot.f keeps Frame from 8"
  expect hold_in(file, 4) == none
  expect hold_in(file, 1) == none  // Frame is above this as it's declared.
}

test "the alignment that a pin is said to rule out is within the cap" {
  file = declare(`
    record Page { data: u8[4000] protected at 8; }
    record Slot { page: Page at 2; }
    `)
  expect hold_in(file) == "Slot.page keeps Page from 16"
  expect hold_in(file, 8) == "Slot.page keeps Page from 8"
}
