// Shares out a record's growth among the fields that caused it.
//
// Padding can't be charged to the field beside it, since one field's repair may shift another or
// push it past a pin. So this starts from the declared record, makes one change at a time, and
// charges each with what it adds. Inner records' repairs go first, and then each exposed field's.
import ./bounds { address_bits }
import ./exposure
import ./layout { Layout, Slot, align_up }
import ./packing { footprint }
import ./repair { Job }
import ./rules

pub data Cost {
  own: Size = 0,    // For protecting this field.
  inner: Size = 0,  // For protecting fields of the record that it holds, in all of its elements.
}

data Change { slot: Slot, is_inner: Bool }

// Whether the field was exposed, or for an inner cost, whether its inner record changed.
pub spec fn may_pay(job: Job, field: Int, is_inner: Bool) -> Bool {
  member = job.members.get(field) else return false
  was = job.declared.places.get(field) else return false
  if is_inner { member != was.member } else { rules.was_exposed(job.encoding, job.declared, field) }
}

// Returns each field's cost, in the order declared. If the record didn't grow, they're all zero.
pub fn share_out(job: Job, repaired: Layout) -> List<Cost> {
  claim result.size == job.members.size
  claim result.sum(cost => cost.own + cost.inner) == max(0, repaired.size - job.declared.size)
  claim if job.is_well_formed() {
    every field, cost in result {
      (cost.own == 0 or may_pay(job, field, false))
        and (cost.inner == 0 or may_pay(job, field, true))
    }
  }

  var costs = List.filled(job.members.size, Cost {})
  if repaired.size <= job.declared.size { return costs }

  (start, changes) = changes_of(job)
  if changes.is_empty() { panic("a record grew with nothing to repair") }
  sizes = if packs_tightly(job, start, changes) {
    sizes_by_adding(job, start, changes)
  } else {
    sizes_by_arranging(job, start, changes)
  }

  // A layout that's good enough after a change was good enough before it, so no change is charged
  // for bytes that a later one wins back. A change that leaves the record with no layout pays for
  // the growth up to the next change that has one.
  var after: Int = repaired.size
  for at, change in reverse changes {
    invariant costs.sum(cost => cost.own + cost.inner) == repaired.size - after

    reached = if at == 0 { job.declared.size } else { sizes[at - 1] else after }
    before = Int(reached).clamp(job.declared.size, after)
    edit cost = costs[change.slot.member.field]
    if change.is_inner { cost.inner += after - before } else { cost.own += after - before }
    after = before
  }

  costs
}

// Returns the slots of the declared record, and the changes that turn them into the repaired one's.
// A field that exposed nothing is protected from the start, so it's never charged for that.
fn changes_of(job: Job) -> (List<Slot>, List<Change>) {
  claim if job.is_well_formed() {
    every change in result.1 { may_pay(job, change.slot.member.field, change.is_inner) }
  }

  exposed = Set.of(exposure.find_all(job.encoding, job.declared).map(found => found.field))
  var start = List<Slot>(), inner = List<Change>(), own = List<Change>()
  proof rules.exact_is_safe(job.encoding, job.declared)
  prove if job.is_well_formed() {
    every field in exposed { rules.was_exposed(job.encoding, job.declared, field) }
  }

  for field, member in job.members {
    invariant if job.is_well_formed() {
      every change in inner { may_pay(job, change.slot.member.field, change.is_inner) }
    }

    invariant if job.is_well_formed() {
      every change in own { may_pay(job, change.slot.member.field, change.is_inner) }
    }

    declared = job.declared.places[field].member
    is_exposed = exposed.has(field)
    start.push(if is_exposed { Slot.bare(declared) } else { job.slot_for(declared) })
    if member != declared {
      slot = if is_exposed { Slot.bare(member) } else { job.slot_for(member) }
      inner.push(Change { slot, is_inner: true })
    }

    if is_exposed {
      own.push(Change { slot: job.slot_for(member), is_inner: false })
    }
  }

  (start, inner + own)
}

// Returns the record's size between each change and the next, or none where no layout is found.
// This takes quadratic time.
fn sizes_by_arranging(job: Job, take slots: List<Slot>, changes: [Change]) -> List<Int?> {
  var sizes = List<Int?>()
  for change in changes[..changes.size - 1] {
    slots[change.slot.member.field] = change.slot
    sizes.push(some(Int(job.arrange(slots).size)) catch _ { none })
  }

  sizes
}

// Whether the record packs tightly after every change.
fn packs_tightly(job: Job, start: [Slot], changes: [Change]) -> Bool {
  job.packs_tightly(start) and job.packs_tightly(changes.map(change => change.slot))
}

// Does the job of `sizes_by_arranging` in linear time, for a record that packs tightly. The two can
// differ only where neither is above the declared size.
fn sizes_by_adding(job: Job, take slots: List<Slot>, changes: [Change]) -> List<Int?> {
  var total = slots.sum(slot => Int(footprint(slot)))
  var aligned_to = [0; address_bits + 1]  // How many slots have each power of two.
  for slot in slots { aligned_to[slot.align.trailing_zeros()] += 1 }

  var sizes = List<Int?>()
  for change in changes[..changes.size - 1] {
    replaced = replace(edit slots[change.slot.member.field], change.slot)
    total += footprint(change.slot) - footprint(replaced)
    aligned_to[replaced.align.trailing_zeros()] -= 1
    aligned_to[change.slot.align.trailing_zeros()] += 1

    power = aligned_to.find_last_where(count => count > 0) else panic("a record has a field")
    sizes.push(align_up(total, max(job.record.align, 1 << power)))
  }

  sizes
}
