import ./layout { Member }

// Each shape is a size, an alignment and a pin.
fn slots_of(shapes: [(Int, Int, Int?)]) -> List<Slot> {
  List.filled_by(shapes.size, field => {
    (size, align, pin) = shapes[field]
    Slot.bare(Member { field, size, align, pin: pin.map(offset => bounds.Offset(offset)) })
  })
}

fn order_of(shapes: [(Int, Int, Int?)]) -> List<Int> {
  reorder(slots_of(shapes)).map(slot => Int(slot.member.field))
}

test "the most aligned fields come first, and ties keep their order" {
  expect order_of([(1, 1, none), (4, 4, none), (9, 1, none), (8, 4, none)]) == [1, 3, 0, 2]
}

test "a gap before a pin takes the largest fields that fit" {
  expect order_of([(3, 1, none), (9, 1, none), (5, 1, none), (1, 1, 8), (3, 1, none)])
    == [2, 0, 3, 1, 4]
}

test "small fields fill the gap that aligning a large one leaves" {
  expect order_of([(1, 1, 0), (8, 8, none), (2, 2, none), (1, 1, none), (1, 1, 16)])
    == [0, 3, 2, 1, 4]
}

test "with no pins, the only padding is at the end" (shapes: List<(u8, u8)>) {
  if shapes.is_empty() { return }
  slots = slots_of(
    shapes.map(((count, power)) => ((1 + Int(count)) << (power % 6), 1 << (power % 6), none))
  )
  packed = layout.place(reorder(slots), 1)
  expect packed.size == slots.sum(slot => Int(slot.member.size)).round_up(packed.align)
}
