// Lays out all of a file's records, each after the ones that it holds.
import ./bounds { Alignment, address_space }
import ./capping
import ./cost { Cost }
import ./exposure
import ./giving_way
import ./layout { Layout, Misfit, Slot }
import ./limits { Limit }
import ./members { members_of }
import ./records { Declarations, Record }
import ./refusal { Refusal }
import ./repair { Job }
import ./rules

// Each list has an item for each record.
pub data Repairs { layouts: List<Layout>, costs: List<List<Cost>> }

// Lays the records out as they're written, with no thought for bounds.
pub fn as_declared(declarations: Declarations) -> List<Layout> fails Refusal {
  claim if succeeds { rules.are_declared(declarations, result) }

  var layouts = List<Layout>()
  for at, record in declarations.records {
    laid_out = layout.place(declared_slots(record, layouts), record.align) catch misfit {
      fail Refusal { record: at, reason: :misfit(misfit) }
    }

    prove rules.is_as_declared(record, laid_out, layouts)
    layouts.push(laid_out)
  }

  layouts
}

// Only the declared layout has the pads. A repair makes its own slots, and so loses them all.
fn declared_slots(record: Record, layouts: [Layout]) -> List<Slot> fails Misfit {
  members_of(record, layouts).map(member => Slot {
    member,
    align: member.align,
    before: record.fields[member.field].pad_before,
    after: if member.field == record.fields.size - 1 { record.pad_at_end } else { 0 },
  })
}

// Lays the records out so that none exposes anything, or is aligned to more than `cap`.
pub fn repaired(
  declarations: Declarations,
  declared: [Layout],
  cap: Alignment = address_space,
) -> Repairs fails Refusal {
  proved require rules.are_declared(declarations, declared)
  claim if succeeds { result.layouts.size == result.costs.size == declared.size }
  claim if succeeds {
    every at, laid_out in result.layouts {
      rules.is_repair(declarations, declared, result.layouts[..at], laid_out, result.costs[at])
        and rules.is_safe_anywhere(declarations, result.layouts, at)
    }
  }

  claim if succeeds { rules.are_within(result.layouts, cap) }
  claim if rules.expose_nothing(declarations, declared) and rules.are_within(declared, cap) {
    succeeds and result.layouts == declared
  }

  // In most files no record has to give way, so this first tries without.
  start = starting_limits(declarations, declared, cap)
  repairs = repaired_within(declarations, declared, start) catch _ {
    repaired_within(declarations, declared, giving_way.settle(declarations, declared, start).limits)
  }

  if repairs.layouts.any(laid_out => laid_out.align > cap) { panic("a repair is above the cap") }

  proof rules.every_element_is_safe(declarations, repairs.layouts)
  repairs
}

// Returns the layouts of `repaired`, or its refusal, without the costs, which can take far longer.
pub fn repaired_layouts(
  declarations: Declarations,
  declared: [Layout],
  cap: Alignment,
) -> List<Layout> fails Refusal {
  giving_way.settle(declarations, declared, starting_limits(declarations, declared, cap)).layouts
}

fn starting_limits(declarations: Declarations, declared: [Layout], cap: Alignment) -> List<Limit>
    fails Refusal {
  claim if rules.are_within(declared, cap) { succeeds }

  if cap == address_space { return limits.for_pins(declarations.records) }
  capping.limits_for(declarations, declared, cap)
}

fn repaired_within(
  declarations: Declarations,
  declared: [Layout],
  record_limits: [Limit],
) -> Repairs fails Refusal {
  proved require rules.are_declared(declarations, declared)
  claim if succeeds { result.layouts.size == result.costs.size == declared.size }
  claim if succeeds {
    every at, laid_out in result.layouts {
      rules.is_repair(declarations, declared, result.layouts[..at], laid_out, result.costs[at])
    }
  }

  claim if rules.expose_nothing(declarations, declared) { succeeds and result.layouts == declared }

  var layouts = List<Layout>(), costs = List<List<Cost>>()
  for at in 0..declarations.records.size {
    invariant if rules.expose_nothing(declarations, declared) { layouts == declared[..at] }

    (laid_out, its_costs) = repair_next(
      declarations,
      declared,
      layouts,
      record_limits[at],
    ) catch misfit {
      fail Refusal { record: at, reason: :misfit(misfit) }
    }

    layouts.push(laid_out)
    costs.push(its_costs)
  }

  Repairs { layouts, costs }
}

// Repairs the record that comes after those in `layouts`, and shares out its growth.
fn repair_next(
  declarations: Declarations,
  declared: [Layout],
  layouts: [Layout],
  limit: Limit,
) -> (Layout, List<Cost>) fails Misfit {
  spec at = layouts.size

  proved require rules.are_declared(declarations, declared) and at < declared.size
  claim if succeeds {
    rules.is_repair(declarations, declared, layouts, result.0, result.1)
  }

  claim if layouts == declared[..at] and exposure.is_safe(declarations.encoding, declared[at]) {
    succeeds and result.0 == declared[at]
  }

  spec record = declarations.records[at]
  prove rules.is_as_declared(record, declared[at], declared[..at])
  job = next_job(declarations, declared, layouts, limit)
  prove job.is_well_formed()
  prove every number, field in record.fields {
    if rules.keeps_shape(field.element, declared, layouts) {
      job.members[number] == declared[at].places[number].member
    }
  }

  laid_out = job.repair()
  prove rules.is_layout_of(record, laid_out, layouts)
  costs = cost.share_out(job, laid_out)
  prove rules.charges_only_causes(
    declarations.encoding,
    record,
    declared[at],
    declared,
    layouts,
    costs,
  )
  (laid_out, costs)
}

// Returns the job of repairing the record that comes after those in `layouts`.
fn next_job(declarations: Declarations, declared: [Layout], layouts: [Layout], limit: Limit) -> Job
    fails Misfit {
  at = layouts.size
  Job {
    encoding: declarations.encoding,
    record: declarations.records[at],
    declared: declared[at],
    members: members_of(declarations.records[at], layouts),
    limit,
  }
}
