import ./helpers { declare, shapes_in }
import ./refusal { Refusal }

test "a record that holds no others is refused if a holder's pin keeps it from being aligned" {
  inner = `record A { big: u8[1000] protected at 0; }`
  expect shapes_in(declare(inner)) == [(1000, 4)]
  expect shapes_in(declare(inner + `record B { a: A at 1; }`)) fails Refusal {
    record: 0,
    reason: :misfit(:pin_too_early(_, 0, 3)),
  }
}
