// A slow model of the machine, written from its description. It calls none of the program's code.

// Returns the first address that a pointer to these bytes may use, and the one after its last.
pub fn rounded(mantissa: Int, step: Int, address: Int, size: Int) -> (Int, Int) {
  var granule = 1
  loop {
    start = address.round_down(granule)
    end = (address + size).round_up(granule)
    if (end - start) / granule < 2.pow(mantissa) { return (start, end) }
    granule *= 2.pow(step)
  }
}

// Returns a granule that has room for this size at any address. Rounding repeats with this period.
pub fn period(mantissa: Int, step: Int, size: Int) -> Int {
  var granule = 1
  while size.ceil_div(granule) + 1 >= 2.pow(mantissa) { granule *= 2.pow(step) }
  granule
}
