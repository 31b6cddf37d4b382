// Lays out all of a file's records, each after the ones that it holds.
import ./bounds { Length }
import ./layout { Layout, Member, Misfit, Slot }
import ./records { Declarations, Record }
import ./repair { Job }

// `record` is a position in the file.
pub data Refusal { record: Size, misfit: Misfit }

// Lays the records out as they're written, with no thought for bounds.
pub fn as_declared(declarations: Declarations) -> List<Layout> fails Refusal {
  var layouts = List<Layout>()
  for at, record in declarations.records {
    laid_out = layout.place(
      members_of(record, layouts).map(member => Slot.bare(member)),
      record.align,
    ) catch misfit {
      fail Refusal { record: at, misfit }
    }

    layouts.push(laid_out)
  }

  layouts
}

// Lays the records out so that none exposes anything. `declared` is from `as_declared`.
pub fn repaired(declarations: Declarations, declared: [Layout]) -> List<Layout> fails Refusal {
  var layouts = List<Layout>()
  for at, record in declarations.records {
    laid_out = {
      members = members_of(record, layouts)
      Job { encoding: declarations.encoding, record, declared: declared[at], members }.repair()
    } catch misfit {
      fail Refusal { record: at, misfit }
    }

    layouts.push(laid_out)
  }

  layouts
}

// Returns the record's fields in the order declared, given the layouts of the records before it.
fn members_of(record: Record, layouts: [Layout]) -> List<Member> fails Misfit {
  var members = List<Member>()
  for at, field in record.fields {
    (stride, align) = match field.element {
      :scalar(scalar) => (Length(scalar.size), scalar.size)
      :record(inner) => (layouts[inner].size, layouts[inner].align)
    }

    var size: Length = stride
    for count in field.dimensions {
      product = size.checked_mul(count) else fail :too_large
      size = Length.of(product) else fail :too_large
    }

    members.push(Member {
      field: at,
      size,
      align,
      pin: field.pin,
      is_protected: field.is_protected,
    })
  }

  members
}
