import ./helpers { declare }
import ./plan

fn exposures_in(fields: Str, align: Int = 1) -> List<Exposure> {
  declarations = declare("record A align {align} \{ {fields} }")
  find_all(declarations.encoding, plan.as_declared(declarations)[0])
}

test "bounds reach neighbors on both sides, and more than one" {
  expect exposures_in("a: u16; b: u8; big: u8[1002] protected; c: u8; d: u8[9];", align: 4)
    == [Exposure { field: 2, victims: [:field(0, 2), :field(1, 1), :field(3, 1), :field(4, 2)] }]
}

test "bounds leave a record that isn't aligned enough" {
  expect exposures_in("big: u8[1000] protected;")
    == [Exposure { field: 0, victims: [:before_record(3), :past_record(3)] }]
  expect exposures_in("big: u8[1000] protected;", align: 4).is_empty()
}

test "reaching padding is harmless" {
  expect exposures_in("big: u8[1001] protected; next: u32;").is_empty()
  expect exposures_in("a: u8; big: u8[1001] protected at 4; b: u8 at 1008;").is_empty()
  expect exposures_in("a: u8; big: u8[1001] protected at 4; b: u8 at 1007;").size == 1
}

test "a field that isn't protected may reach anything" {
  expect exposures_in("big: u8[1001]; next: u8 protected;").is_empty()
}
