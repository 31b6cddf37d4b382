// Why what each slot asks for carries over to the layout, in whatever order the slots are placed.
part of rules

pub proof fn roomy_slots_are_safe(
  encoding: Encoding,
  slots: [Slot],
  least_align: Int,
  laid_out: Layout,
) {
  require laid_out.is_tight(slots, least_align)
  require every at, slot in slots {
    laid_out.places[at].member == slot.member and is_roomy(encoding, slot)
  }

  claim exposure.is_safe(encoding, laid_out)

  prove every at, slot in slots {
    every record: Offset {
      if slot.member.is_protected and record % laid_out.align == 0 {
        exposure.is_confined(encoding, laid_out, at, record)
      }
    }
  } by {
    // The slot's padding is in the gaps beside it, so bounds that stay in that reach no neighbor.
    prove slot.before <= laid_out.gap(at) and slot.after <= laid_out.gap(at + 1)
    stays_in_its_slot(encoding, slot, record, laid_out.places[at].offset, laid_out.align)
  }
}

proof fn stays_in_its_slot(
  encoding: Encoding,
  slot: Slot,
  record: Offset,
  offset: Offset,
  align: Alignment,
) {
  require is_roomy(encoding, slot),
    slot.member.is_protected,
    slot.align <= align,
    record % align == 0
  require if slot.member.pin is some(pin) { offset == pin } else { offset % slot.align == 0 }
  claim encoding.stays_within(record + offset, slot.member.size, Reach {
    granule: slot.align,
    before: slot.before,
    after: slot.after,
  })
}

pub proof fn frugal_slots_spare_exact_fields(
  encoding: Encoding,
  declared: Layout,
  slots: [Slot],
  least_align: Int,
  laid_out: Layout,
) {
  require laid_out.is_tight(slots, least_align), least_align <= declared.align
  require every at, slot in slots {
    laid_out.places[at].member == slot.member and is_frugal(encoding, declared, slot)
  }

  claim spares_exact_fields(encoding, declared, laid_out)

  prove every at, placed in laid_out.places {
    if was_exact(encoding, declared, placed.member) {
      encoding.is_exact(placed.offset, placed.member.size, laid_out.align)
    }
  } by {
    stays_exact(encoding, declared, slots[at], placed.offset, laid_out.align)
  }
}

proof fn stays_exact(
  encoding: Encoding,
  declared: Layout,
  slot: Slot,
  offset: Offset,
  align: Alignment,
) {
  require is_frugal(encoding, declared, slot),
    was_exact(encoding, declared, slot.member),
    slot.align <= align
  require if slot.member.pin is some(pin) { offset == pin } else { offset % slot.align == 0 }
  claim encoding.is_exact(offset, slot.member.size, align)

  was = declared.places[slot.member.field]
  granule = encoding.granule(0, slot.member.size)
  bounds.exact_just_when_aligned(encoding, was.offset, slot.member.size, declared.align)
  if slot.member.pin is none { is_aligned_to_less(offset, granule, slot.align) }
  bounds.exact_just_when_aligned(encoding, offset, slot.member.size, align)
}

proof fn is_aligned_to_less(offset: Offset, fine: Alignment, coarse: Alignment) {
  require fine <= coarse, offset % coarse == 0
  claim offset % fine == 0
}

pub proof fn exact_is_safe(encoding: Encoding, declared: Layout) {
  claim every at in 0..declared.places.size {
    was_exposed(encoding, declared, at) == not exposure.is_field_safe(encoding, declared, at)
  }
}
