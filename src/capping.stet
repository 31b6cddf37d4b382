// Turns the cap that --max-align gives into a limit for each record.
//
// A limit can change the layout or the costs of a record that would be below it anyway. So the cap
// is applied only to the records that come out above it, unless that doesn't work.
import ./bounds { Alignment }
import ./giving_way
import ./layout { Layout }
import ./limits { Limit }
import ./nesting
import ./records { Declarations }
import ./refusal { Refusal }
import ./rules

// Returns the limits that a capped repair starts from, which include those of the pins.
pub fn limits_for(declarations: Declarations, declared: [Layout], cap: Alignment) -> List<Limit>
    fails Refusal {
  claim if rules.are_within(declared, cap) { succeeds }

  // No repair takes away what a record's `align` or its fields' types ask for.
  if declared.find_where(laid_out => laid_out.align > cap) is some(record) {
    fail Refusal { record, reason: :above_cap(declared[record].align, cap) }
  }

  records = declarations.records[..]
  holders = nesting.holders_of(records)
  var start = limits.for_pins(records)
  uncapped = giving_way.aligns_reached(declarations, declared, holders, start)
  cap_all(uncapped.map(reached => reached is some(align) and align > cap), edit start, cap)
  limits.pass_inward(records, edit start)

  // A group of tied records that has no repair without the cap has no alignments to go by. So it's
  // capped whole at once, which also saves the next try from repeating the rounds that just failed.
  is_refused = uncapped.map(reached => reached is none)
  cap_all(nesting.tied_to(records, holders, is_refused), edit start, cap)

  // Capping some of a group can get another of its records refused, or aligned above the cap. That
  // group is then capped whole too.
  capped = giving_way.aligns_reached(declarations, declared, holders, start)
  has_failed = capped.map(reached => not (reached is some(align) and align <= cap))
  cap_all(nesting.tied_to(records, holders, has_failed), edit start, cap)
  start
}

fn cap_all(is_chosen: [Bool], edit record_limits: [Limit], cap: Alignment) {
  for at, edit limit in record_limits {
    if is_chosen[at] { limit.lower_to(cap) }
  }
}
