// Why a code can only be read one way.

part of codes

proof fn has_one_value(value: Int, width: Int) {
  require width >= 0, 0 <= value < 1 << width
  claim every other in 0..1 << width {
    if binary(other, width) == binary(value, width) { other == value }
  }
}

proof fn binary_of_number_at(bytes: [u8], at: Int, width: Int) {
  require at >= 0, width >= 0, at + width <= 8 * bytes.size
  decreases width
  claim binary(bits.number_at(bytes, at, width), width) == bits_of(bytes)[at..at + width]

  if width > 0 { binary_of_number_at(bytes, at, width - 1) }
}

proof fn starts_with_zeros(bytes: [u8], at: Int, width: Int, zeros: Int) {
  require 0 <= zeros <= width, bits.number_at(bytes, at, width) < 1 << (width - zeros)
  decreases width
  claim every place in at..at + zeros { bits.bit_at(bytes, place) == 0 }

  if width > zeros {
    starts_with_zeros(bytes, at, width - 1, zeros)
  } else if width > 0 {
    starts_with_zeros(bytes, at, width - 1, zeros - 1)
  }
}
