// Records that aren't tied to each other are repaired apart, with or without a cap.
import ./bounds
import ./helpers { repair, repair_or_none }
import ./plan { Repairs }
import ./samples

test "records get the layouts and costs that they would without those that aren't tied to them" {
  cap = each(1, 2, 4, 8, bounds.address_space)
  files = List.filled_by(8000, seed => {
    match seed % 3 {
      0 => samples.tight_pins(u64(seed))
      1 => samples.ring(u64(seed))
      else => samples.mixed(u64(seed / 3))
    }
  })

  repaired = files.filter(file => repair_or_none(file, cap) is not none)
  expect repaired.size > 1000
  for _, parts in repaired.group_by(file => (file.encoding.mantissa, file.encoding.step)) {
    (whole, positions) = samples.shuffled(parts)
    together = repair(whole, cap)
    for at, part in parts {
      expect repair(part, cap) == Repairs {
        layouts: positions[at].map(record => copy together.layouts[record]),
        costs: positions[at].map(record => copy together.costs[record]),
      }
    }
  }
}
