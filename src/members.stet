// Works out each field's size and alignment, from its type and the layout of any record in it.
import ./bounds { Alignment, Length, address_space }
import ./layout { Layout, Member, Misfit }
import ./records { Record }
import ./rules

// Returns the record's fields in the order declared, given the layouts of the records before it.
pub fn members_of(record: Record, layouts: [Layout]) -> List<Member> fails Misfit {
  claim fails == any field in record.fields { rules.size_of(field, layouts) > address_space }
  claim if succeeds { result.size == record.fields.size }
  claim if succeeds {
    every at, member in result {
      member.field == at and rules.is_member_for(record.fields[at], member, layouts)
    }
  }

  members_by(record, inner => shape_of(layouts[inner]))
}

// All that a field needs to know of its type.
pub data Shape { size: Length, align: Alignment }

pub fn shape_of(laid_out: Layout) -> Shape { Shape { size: laid_out.size, align: laid_out.align } }

// The same as `members_of`, for a caller that has layouts for only some of the records.
pub inline fn members_by(record: Record, inner_shape: fn(Size) -> Shape) -> List<Member>
    fails Misfit {
  var members = List<Member>()
  for at, field in record.fields {
    element = match field.element {
      :scalar(scalar) => Shape { size: scalar.size, align: scalar.size }
      :record(inner) => inner_shape(inner)
    }

    members.push(Member {
      field: at,
      size: array_size(element.size, field.dimensions),
      align: element.align,
      pin: field.pin,
      is_protected: field.is_protected,
    })
  }

  members
}

fn array_size(stride: Length, dimensions: [Length]) -> Length fails Misfit {
  claim fails == (stride * rules.element_count(dimensions) > address_space)
  claim if succeeds { result == stride * rules.element_count(dimensions) }

  var size: Length = stride
  for done, count in dimensions {
    invariant size == stride * rules.element_count(dimensions[..done])

    proof rules.more_counts_are_no_fewer(dimensions, done + 1)
    product = size.checked_mul(count) else fail :too_large
    size = Length.of(product) else fail :too_large
  }

  size
}
