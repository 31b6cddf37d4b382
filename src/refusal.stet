// Why a file gets no layouts.
import ./bounds { Alignment }
import ./layout { Misfit }

// `record` is a position in the file.
pub data Refusal { record: Size, reason: Reason }

pub type Reason = misfit(Misfit) | above_cap(declared: Alignment, cap: Alignment)
