// Lays out one record so that it exposes nothing.
//
// Each field gets a slot, with enough alignment and padding to be safe in any order. The rest only
// looks for a small layout, in these steps, each of which calls the next:
// 1. `arrange` picks the record's alignment.
// 2. `in_best_order` keeps the declared order at that alignment, unless another is better.
// 3. `reordered` has packing.stet propose one by a quick rule, and orders.stet search for a better.
import ./bounds { Alignment, Encoding, address_space }
import ./exposure
import ./layout { Layout, Member, Misfit, Slot }
import ./limits { Limit }
import ./orders
import ./packing
import ./records { Record }
import ./rules

// One record to repair.
pub data Job {
  encoding: Encoding,
  record: read Record,
  declared: read Layout,
  members: List<Member>,  // In the order declared, with the repaired sizes of any inner records.
  limit: Limit,
}

pub spec fn Job.is_well_formed(self) -> Bool {
  @declared.is_in_order()
    and @declared.align % @record.align == 0
    and every at, member in @members { member.field == at }
}

pub fn Job.repair(self) -> Layout fails Misfit {
  claim if succeeds {
    result.holds(@members) and exposure.is_safe(@encoding, result)
  }

  spec needs_no_repair = @declared.has_just(@members) and exposure.is_safe(@encoding, @declared)

  claim if succeeds and @is_well_formed() {
    rules.keeps_attributes(@record, result)
      and (needs_no_repair or rules.spares_exact_fields(@encoding, @declared, result))
  }

  claim if @is_well_formed() and needs_no_repair { succeeds and result == @declared }

  if @declared.has_members(@members) and exposure.find_all(@encoding, @declared).is_empty() {
    return @declared
  }

  repaired = @arrange(@members.map(member => @slot_for(member)))
  if not repaired.has_members(@members) { panic("a repair lost a field") }
  repaired
}

// Aligning a record to a granule saves padding beside a field, but can add more than that at the
// record's end. So while the record grows or is cramped, this tries it at half the alignment.
pub fn Job.arrange(self, slots: [Slot]) -> Layout fails Misfit {
  claim if succeeds and every at, slot in slots { slot.member.field == at } {
    rules.keeps_attributes(@record, result)
  }

  claim if succeeds and @are_roomy(slots) { exposure.is_safe(@encoding, result) }
  claim if succeeds and @are_frugal(slots) {
    rules.spares_exact_fields(@encoding, @declared, result)
  }

  var best = @in_best_order(slots), align = best.align
  if @packs_tightly(slots) { return best }

  var least_align = @declared.align
  for slot in slots { least_align = max(least_align, slot.member.align) }
  while align > least_align and not @is_small_enough(best) {
    align /= 2

    // Less alignment never shortens the padding, so an order that would fit at a lower alignment
    // fits at this one too. If none keeps the pins here within `best.size`, a later try can't beat
    // `best`. That's exact where the orders are searched, and a wider record isn't promised more.
    tried = @in_best_order(@aligned_within(slots, align), best.size) catch _ { break }

    // For the same reason, a later try can only save what this size was rounded up by.
    if tried.size - align >= best.size { break }
    if tried.size < best.size { best = tried }
  }

  best
}

// Whether the smallest layout is the slots end to end, at their full alignment. A slot with padding
// in front may share it with a neighbor, and so do better than that.
pub fn Job.packs_tightly(self, slots: [Slot]) -> Bool {
  not @record.is_ordered and slots.all(slot => slot.member.pin is none and slot.before == 0)
}

fn Job.is_small_enough(self, laid_out: Layout) -> Bool {
  laid_out.size <= @declared.size and not @limit.is_cramped
}

fn Job.aligned_within(self, slots: [Slot], most_align: Alignment) -> List<Slot> {
  slots.map(slot => {
    if slot.align <= most_align { slot } else { @slot_within(slot.member, most_align) }
  })
}

// Keeps the declared order, unless it doesn't fit the pins, or another is smaller and the record
// grows or is cramped.
//
// `most_bytes` only shortens the search, for a caller that already has a layout of that size. If no
// order is within it, this may return one that isn't the smallest, or fail though a larger one
// fits.
fn Job.in_best_order(self, slots: [Slot], most_bytes: Size = address_space) -> Layout fails Misfit {
  claim if succeeds and every at, slot in slots { slot.member.field == at } {
    rules.keeps_attributes(@record, result)
  }

  claim if succeeds and @are_roomy(slots) { exposure.is_safe(@encoding, result) }
  claim if succeeds and @are_frugal(slots) {
    rules.spares_exact_fields(@encoding, @declared, result)
  }

  if @record.is_ordered { return @place(slots) }
  in_order = @place(slots) catch _ { return @reordered(slots, most_bytes) }
  if @is_small_enough(in_order) { return in_order }
  reordered = @reordered(slots, min(most_bytes, in_order.size - 1)) catch _ { return in_order }
  if reordered.size < in_order.size { reordered } else { in_order }
}

// Packs the slots, and searches for an order if that fails or may not be the smallest. The search
// only looks for layouts of at most `most_bytes`, and gives up on a wide record.
fn Job.reordered(self, slots: [Slot], most_bytes: Size) -> Layout fails Misfit {
  packed = @place(packing.reorder(slots)) catch misfit {
    return @place(orders.smallest(slots, @record.align, most_bytes) else fail misfit)
  }

  if @packs_tightly(slots) { return packed }
  better =
    orders.smallest(slots, @record.align, min(most_bytes, packed.size - 1)) else return packed
  @place(better)
}

fn Job.place(self, slots: [Slot]) -> Layout fails Misfit {
  claim if succeeds and @are_roomy(slots) { exposure.is_safe(@encoding, result) }
  claim if succeeds and @are_frugal(slots) {
    rules.spares_exact_fields(@encoding, @declared, result)
  }

  laid_out = layout.place(slots, @record.align)
  prove if @are_roomy(slots) { exposure.is_safe(@encoding, laid_out) } by {
    rules.roomy_slots_are_safe(@encoding, slots, @record.align, laid_out)
  }

  prove if @are_frugal(slots) { rules.spares_exact_fields(@encoding, @declared, laid_out) } by {
    rules.frugal_slots_spare_exact_fields(@encoding, @declared, slots, @record.align, laid_out)
  }

  laid_out
}

pub spec fn Job.are_roomy(self, slots: [Slot]) -> Bool {
  every slot in slots { rules.is_roomy(@encoding, slot) }
}

pub spec fn Job.are_frugal(self, slots: [Slot]) -> Bool {
  @record.align <= @declared.align
    and every slot in slots { rules.is_frugal(@encoding, @declared, slot) }
}

pub fn Job.slot_for(self, member: Member) -> Slot { @slot_within(member, @limit.most_align) }

// A protected field is aligned to its granule, and padded to the end of its last one. A pinned
// field can't be aligned, so only its record is, and it's padded in front too. If the record
// can't be aligned that far, there's padding for wherever the granules may fall.
fn Job.slot_within(self, member: Member, most_align: Alignment) -> Slot {
  claim result.member == member
  claim rules.is_roomy(@encoding, result) and rules.is_frugal(@encoding, @declared, result)

  if not member.is_protected { return Slot.bare(member) }
  offset = member.pin else 0
  allowed = max(most_align, @declared.align)  // No limit takes away what it had.
  align = max(member.align, min(@encoding.granule_at(offset, member.size), allowed))
  reach = @encoding.reach(offset, member.size, align)
  if @declared.places.get(member.field) is some(was) {
    proof bounds.exact_just_when_aligned(@encoding, was.offset, member.size, @declared.align)
  }

  proof bounds.exact_just_when_aligned(@encoding, offset, member.size, align)
  Slot { member, align, before: reach.before, after: reach.after }
}
