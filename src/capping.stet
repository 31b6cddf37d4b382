// Turns the cap that --max-align gives into a limit for each record.
//
// A limit can change the layout or the costs of a record that would be below it anyway. So the cap
// is applied only to the records that come out above it, unless that doesn't work.
import ./bounds { Alignment }
import ./giving_way
import ./layout { Layout }
import ./limits { Limit }
import ./nesting
import ./records { Declarations, Record }
import ./refusal { Refusal }
import ./rules

// Returns the limits that a capped repair starts from, which include those of the pins.
pub fn limits_for(declarations: Declarations, declared: [Layout], cap: Alignment) -> List<Limit>
    fails Refusal {
  claim if rules.are_within(declared, cap) { succeeds }

  // No repair takes away what a record's `align` or its fields' types ask for.
  if declared.find_where(laid_out => laid_out.align > cap) is some(record) {
    fail Refusal { record, reason: :above_cap(declared[record].align, cap) }
  }

  records = declarations.records[..]
  var start = limits.for_pins(records)
  uncapped = giving_way.aligns_reached(declarations, declared, start)
  for at, reached in uncapped {
    if reached is some(align) and align > cap { start[at].lower_to(cap) }
  }

  limits.pass_inward(records, edit start)

  // A group that has no repair without the cap has no alignments to go by. The next try would catch
  // it too, but only after repeating all the rounds that just failed.
  cap_groups(records, uncapped.map(reached => reached is none), edit start, cap)

  // Capping some records can get one that's tied to them refused, or aligned above the cap.
  capped = giving_way.aligns_reached(declarations, declared, start)
  cap_groups(records, capped.map(reached => not is_within(reached, cap)), edit start, cap)
  start
}

fn is_within(reached: Alignment?, cap: Alignment) -> Bool {
  reached is some(align) and align <= cap
}

// Applies the cap to each record that has failed, and to all that are tied to one.
fn cap_groups(records: [Record], has_failed: [Bool], edit start: [Limit], cap: Alignment) {
  for at, is_tied in nesting.tied_to(records, has_failed) {
    if is_tied { start[at].lower_to(cap) }
  }
}
