// Shares out a record's growth among the fields that caused it.
//
// Padding can't be charged to the field beside it, since one field's repair may shift another or
// push it past a pin. So this starts from the declared record, makes one change at a time, and
// charges each with what it adds. Inner records' repairs go first, and then each exposed field's.
import ./exposure
import ./layout { Layout, Slot }
import ./repair { Job }

pub data Cost {
  own: Size = 0,    // For protecting this field.
  inner: Size = 0,  // For protecting fields of the record that it holds, in all of its elements.
}

pub fn Cost.total(self) -> Int { @own + @inner }

data Change { slot: Slot, is_inner: Bool }

// Returns each field's cost, in the order declared. If the record didn't grow, they're all zero.
pub fn share_out(job: Job, repaired: Layout) -> List<Cost> {
  var costs = List.filled(job.members.size, Cost {})
  if repaired.size <= job.declared.size { return costs }

  (start, changes) = changes_of(job)
  sizes = sizes_between(job, start, changes)

  // A layout that's good enough after a change was good enough before it, so no change is charged
  // for bytes that a later one wins back.
  var after: Int = repaired.size
  for at, change in reverse changes {
    reached = if at == 0 { job.declared.size } else { sizes[at - 1] else after }
    before = Int(reached).clamp(job.declared.size, after)
    edit cost = costs[change.slot.member.field]
    if change.is_inner { cost.inner = after - before } else { cost.own = after - before }
    after = before
  }

  costs
}

// Returns the slots of the declared record, and the changes that turn them into the repaired one's.
// A field that exposed nothing is protected from the start, so it's never charged for that.
fn changes_of(job: Job) -> (List<Slot>, List<Change>) {
  exposed = Set.of(exposure.find_all(job.encoding, job.declared).map(found => found.field))
  var start = List<Slot>(), inner = List<Change>(), own = List<Change>()
  for field, member in job.members {
    declared = job.declared.places[field].member
    is_exposed = exposed.has(field)
    start.push(if is_exposed { Slot.bare(declared) } else { job.slot_for(declared) })
    if member != declared {
      slot = if is_exposed { Slot.bare(member) } else { job.slot_for(member) }
      inner.push(Change { slot, is_inner: true })
    }

    if is_exposed {
      own.push(Change { slot: job.slot_for(member), is_inner: false })
    }
  }

  (start, inner + own)
}

// Returns the record's size between each change and the next, or none where no layout is found.
fn sizes_between(job: Job, take slots: List<Slot>, changes: [Change]) -> List<Int?> {
  var sizes = List<Int?>()
  for change in changes[..changes.size - 1] {
    slots[change.slot.member.field] = change.slot
    sizes.push(some(Int(job.arrange(slots).size)) catch _ { none })
  }

  sizes
}
