import ./bounds { address_space }

fn bare(size: Length, align: Alignment, pin: Offset? = none) -> Slot {
  Slot.bare(Member { field: 0, size, align, pin })
}

fn Layout.offsets(self) -> List<Int> { @places.map(placed => Int(placed.offset)) }

test "fields are aligned as in C, and the size is a whole stride" {
  layout = place([bare(1, 1), bare(8, 8), bare(2, 2)], 1)
  expect layout.offsets() == [0, 8, 16] and layout.size == 24 and layout.align == 8
  expect place([bare(1, 1)], 64).size == 64
}

test "a pin is kept, or the layout is refused" {
  expect place([bare(4, 4), bare(4, 4, pin: 12), bare(1, 1)], 1).offsets() == [0, 12, 16]
  expect place([bare(4, 4), bare(4, 4, pin: 4)], 1).offsets() == [0, 4]
  expect place([bare(4, 4), bare(1, 1, pin: 3)], 1) fails :pin_too_early(_, 3, 4)
  expect place([bare(4, 4, pin: 2)], 1) fails :pin_misaligned(_, 2)
}

test "neighbors share the padding between them" {
  padded = Slot { ..bare(10, 1), before: 3, after: 2 }
  layout = place([padded, padded], 1)
  expect layout.offsets() == [3, 16] and layout.size == 28
}

test "a record may fill the address space, and no more" {
  expect place([bare(address_space, 1)], 1).size == address_space
  expect place([bare(address_space, 1), bare(1, 1)], 1) fails :too_large
  expect place([Slot { ..bare(address_space, 1), after: 1 }], 1) fails :too_large
  expect place([bare(1, 1), Slot { ..bare(1, 1), before: address_space }], 1) fails :too_large
}

test "a lost, repeated or altered member is noticed" {
  (a, b) = (Member { field: 0, size: 1, align: 1 }, Member { field: 1, size: 1, align: 1 })
  expect place([Slot.bare(b), Slot.bare(a)], 1).has_members([a, b])
  expect not place([Slot.bare(a)], 1).has_members([a, b])
  expect not place([Slot.bare(a), Slot.bare(a)], 1).has_members([a, b])
  expect not place([Slot.bare(a), Slot.bare(Member { ..b, size: 2 })], 1).has_members([a, b])
}
