// Why it's enough to make each record safe on its own: every element is at an aligned address.
part of rules

spec fn are_safe_alone(file: Declarations, layouts: [Layout]) -> Bool {
  layouts.size == file.records.size and every at, laid_out in layouts {
    is_layout_of(file.records[at], laid_out, layouts[..at])
      and exposure.is_safe(file.encoding, laid_out)
  }
}

pub proof fn every_element_is_safe(file: Declarations, layouts: [Layout]) {
  require are_safe_alone(file, layouts)
  claim every record in 0..layouts.size { is_safe_anywhere(file, layouts, record) } by {
    prove every address: Offset {
      if address % layouts[record].align == 0 and address + layouts[record].size <= address_space {
        is_safe_throughout(file, layouts, record, address)
      }
    } by {
      safe_from_the_inside_out(file, layouts, record, address)
    }
  }
}

proof fn safe_from_the_inside_out(
  file: Declarations,
  layouts: [Layout],
  record: Size,
  address: Offset,
) {
  require are_safe_alone(file, layouts), record < layouts.size
  require address % layouts[record].align == 0, address + layouts[record].size <= address_space
  claim is_safe_throughout(file, layouts, record, address)
  decreases record

  laid_out = layouts[record]
  prove has_fields(file.records[record], laid_out, layouts[..record])
  prove every at, placed in laid_out.places {
    every inner, element in layouts[..record] {
      every index in 0..address_space {
        if placed.member.align == element.align
            and (index + 1) * element.size <= placed.member.size {
          is_safe_throughout(file, layouts, inner, address + placed.offset + index * element.size)
        }
      }
    }
  } by {
    layout.elements_are_aligned(laid_out, at, element, address, index)
    safe_from_the_inside_out(file, layouts, inner, address + placed.offset + index * element.size)
  }
}

pub proof fn more_counts_are_no_fewer(dimensions: [Length], done: Size) {
  require done <= dimensions.size
  claim element_count(dimensions[..done]) <= element_count(dimensions)
}
