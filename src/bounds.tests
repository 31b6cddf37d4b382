import ./machine

const eight_bits = Encoding { mantissa: 8 }

test "a range that fits the mantissa is exact anywhere" {
  expect eight_bits.reach(3, 255, 1) == Reach { granule: 1, before: 0, after: 0 }
  expect eight_bits.reach(3, 256, 1) == Reach { granule: 2, before: 1, after: 1 }
}

test "a large range is exact only if its record is aligned too" {
  expect eight_bits.reach(8, 1000, 4).is_exact()
  expect eight_bits.reach(8, 1000, 2) == Reach { granule: 4, before: 2, after: 2 }
}

test "rounding can push a range on to the next granule" {
  expect eight_bits.granule_at(0, 1020) == 4
  expect eight_bits.granule_at(0, 1021) == 8
  expect eight_bits.granule_at(1, 1020) == 8
  expect Encoding { mantissa: 8, step: 4 }.granule_at(0, 256) == 16
}

test "reach is the worst that the machine does at any address" {
  encoding = Encoding { mantissa: each(2..=4), step: each(1..=4) }
  for align in [1, 2, 4, 16] {
    for size in 1..=70 {
      period = max(align, machine.period(encoding.mantissa, encoding.step, size))
      for offset in 0..=17 {
        var before = 0, after = 0
        for base in 0..period by align {
          (start, end) = machine.rounded(encoding.mantissa, encoding.step, base + offset, size)
          before = max(before, base + offset - start)
          after = max(after, end - (base + offset + size))
        }

        reach = encoding.reach(offset, size, align)
        expect reach.before == before and reach.after == after
      }
    }
  }
}

test "at a known address, reach is the machine's rounding" (
  encoding: Encoding,
  address: Offset,
  size: Length,
) {
  reach = encoding.reach(address, size, address_space)
  expect machine.rounded(encoding.mantissa, encoding.step, address, size)
    == (address - reach.before, address + size + reach.after)
}
