// Proposes how far each record has to give way to the pins of those that hold it, and to a cap on
// alignment. A record that's aligned less is still safe, since its protected fields are padded to
// make up for it.
import ./bounds { Alignment, address_bits, address_space }
import ./layout { Layout, Misfit }
import ./plan
import ./records { Declarations, Field, Record }
import ./repair { Limit }

// Returns the limits that a repair starts from. Where it can, it applies the cap only to the
// records that come out above it, since a limit can change the layout or the costs of one that's
// below it.
pub fn for_cap(declarations: Declarations, declared: [Layout], cap: Alignment) -> List<Limit> {
  records = declarations.records[..]
  uncapped = for_pins(records, List.filled(records.size, Limit {}))
  if cap == address_space { return uncapped }

  capped = Limit { most_align: cap }
  if layouts_from(declarations, declared, uncapped) is some(free) {
    limits = for_pins(records, free.map(one => if one.align > cap { capped } else { Limit {} }))
    if layouts_from(declarations, declared, limits) is some(layouts)
        and layouts.all(laid_out => laid_out.align <= cap) {
      return limits
    }
  }

  for_pins(records, List.filled(records.size, capped))
}

// Lowers each record's limit to the most that it can be aligned to. A record that's pinned at 12 in
// another can only be aligned to 4, and so can any record inside it.
fn for_pins(records: [Record], take limits: List<Limit>) -> List<Limit> {
  for at, record in reverse records {
    for field in record.fields {
      :record(inner) = field.element else continue
      limits[inner].most_align = min(limits[inner].most_align, limits[at].most_align)
      if field.pin is some(pin) and pin > 0 {
        limits[inner].most_align = min(limits[inner].most_align, 1 << pin.trailing_zeros())
      }
    }
  }

  limits
}

// An inner record's repair can push a field past a pin, where another repair wouldn't. So this
// packs what refused records hold, and then halves its alignment until none is refused. It serves
// them all in each round, so there are at most 49 rounds however many there are.
//
// If some record is always refused, it returns the limits that got furthest through the file, so
// that the refusal doesn't name a record that could have been repaired.
pub fn tightened(declarations: Declarations, declared: [Layout], start: [Limit]) -> List<Limit> {
  var limits = copy start
  var trial = try_limits(declarations, declared, limits)
  var best = limits, furthest = trial.first_refused()
  for power in reverse 0..=address_bits {
    if furthest == declared.size { break }

    var is_changed = false
    for at, is_blamed in blamed(declarations.records, trial) {
      if not is_blamed { continue }
      is_too_aligned = trial.layouts[at].align > max(1 << power, declared[at].align)
      if is_too_aligned or not limits[at].is_cramped {
        limits[at] = Limit { most_align: min(limits[at].most_align, 1 << power), is_cramped: true }
        is_changed = true
      }
    }

    if not is_changed { continue }
    trial = try_limits(declarations, declared, limits)
    if trial.first_refused() > furthest {
      best = limits
      furthest = trial.first_refused()
    }
  }

  best
}

// Returns the layouts that `plan.repaired` would, or none if it would refuse the file. This leaves
// out the costs, which can take far longer.
pub fn repaired_layouts(
  declarations: Declarations,
  declared: [Layout],
  cap: Alignment,
) -> List<Layout>? {
  if declared.any(laid_out => laid_out.align > cap) { return none }
  layouts_from(declarations, declared, for_cap(declarations, declared, cap))
}

fn layouts_from(declarations: Declarations, declared: [Layout], start: [Limit]) -> List<Layout>? {
  trial = try_limits(declarations, declared, tightened(declarations, declared, start))
  if trial.first_refused() < declared.size { none } else { trial.layouts }
}

// Each list has an item for each record. One that's refused is left as it was declared.
data Trial { layouts: List<Layout> = [], misfits: List<Misfit?> = [] }

fn Trial.first_refused(self) -> Size {
  @misfits.find_where(misfit => misfit is not none) else @misfits.size
}

fn try_limits(declarations: Declarations, declared: [Layout], limits: [Limit]) -> Trial {
  var trial = Trial {}
  for at, limit in limits {
    repaired = plan.next_job(declarations, declared, trial.layouts, limit).repair() catch misfit {
      trial.misfits.push(misfit)
      trial.layouts.push(declared[at])
      continue
    }

    trial.misfits.push(none)
    trial.layouts.push(repaired)
  }

  trial
}

// Returns whether each record may be in the way of a refused one's pins, however deep inside it.
fn blamed(records: [Record], trial: Trial) -> List<Bool> {
  var is_blamed = List.filled(records.size, false)
  for at, record in reverse records {
    if is_blamed[at] {
      for inner in held_by(record.fields) { is_blamed[inner] = true }
    } else if trial.misfits[at] is some(misfit) {
      for inner in in_the_way(record, misfit) { is_blamed[inner] = true }
    }
  }

  is_blamed
}

// Returns the records that a refused one holds in the way of its pins. A field that's after all of
// the pins, or can be moved there, is in the way of none. But the end of the address space comes
// after every field.
fn in_the_way(record: Record, misfit: Misfit) -> List<Size> {
  if not record.is_ordered {
    return held_by(record.fields.filter(field => field.pin is not none))
  }

  if misfit is :too_large { return held_by(record.fields) }
  last = record.fields.find_last_where(field => field.pin is not none) else panic("a pin misfits")
  held_by(record.fields[..=last])
}

fn held_by(fields: [Field]) -> List<Size> {
  fields.filter_map(field => if field.element is :record(inner) { inner } else { none })
}
