// Works out each field's size and alignment, from its type and the layout of any record in it.
import ./bounds { Length }
import ./layout { Layout, Member, Misfit }
import ./records { Record }
import ./rules

// Returns the record's fields in the order declared, given the layouts of the records before it.
pub fn members_of(record: Record, layouts: [Layout]) -> List<Member> fails Misfit {
  claim fails == any field in record.fields { rules.size_of(field, layouts) > bounds.address_space }
  claim if succeeds { result.size == record.fields.size }
  claim if succeeds {
    every at, member in result {
      member.field == at and rules.is_member_for(record.fields[at], member, layouts)
    }
  }

  var members = List<Member>()
  for at, field in record.fields {
    (stride, align) = match field.element {
      :scalar(scalar) => (Length(scalar.size), scalar.size)
      :record(inner) => (layouts[inner].size, layouts[inner].align)
    }

    var size: Length = stride
    for done, count in field.dimensions {
      invariant size == stride * rules.element_count(field.dimensions[..done])

      proof rules.more_counts_are_no_fewer(field.dimensions, done + 1)
      prove size * count <= rules.size_of(field, layouts)
      product = size.checked_mul(count) else fail :too_large
      size = Length.of(product) else fail :too_large
    }

    members.push(Member {
      field: at,
      size,
      align,
      pin: field.pin,
      is_protected: field.is_protected,
    })
  }

  members
}
