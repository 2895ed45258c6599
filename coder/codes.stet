// Writes and reads numbers in as few bits as their usual size allows.
//
// A number n is written in the Exp-Golomb code of order k. If n + 2^k has w bits, that's w - k - 1
// zeros and then those bits, highest first. Each kind of number has its own Scale, which picks k
// from the earlier numbers of that kind.

import cursor/bits

must not panic

const max_width = 62

pub type Number = Int where 0 <= it < 1 << max_width
pub type Width = Int where 0 <= it <= max_width

// The bits ran out, or say something that no encoder writes.
pub data Malformed {}

// A moving average of the numbers' widths, in sixteenths of a bit.
pub type Scale { average: Int } where 0 <= average <= 16 * max_width

pub fn Scale.new(usual_width: Width) -> Scale { Scale { average: 16 * usual_width } }

fn Scale.order(self) -> Int {
  claim 0 <= result < max_width

  max(@average - 8, 0) / 16
}

fn Scale.adapt(edit self, number: Number) {
  @average = (7 * @average + 16 * number.bit_width()) / 8
}

pub type Writer { output: bits.Writer }

// Returns a writer whose bits follow `prefix`.
pub fn Writer.new(take prefix: List<u8>) -> Writer {
  Writer { output: bits.Writer.append_to(prefix) }
}

// Writes the lowest `width` bits of `value`.
fn Writer.fixed(edit self, value: Int, width: Width) {
  if width > 32 { @output.put(value >> 32, width - 32) }
  @output.put(value, min(width, 32))
}

pub fn Writer.flag(edit self, is_set: Bool) { @output.put(Int(is_set), 1) }

// Writes one of the numbers below `count`, in as many bits as the largest of them needs.
pub fn Writer.choice(edit self, index: Size, count: Size) {
  require index < count

  @fixed(index, (count - 1).bit_width())
}

pub fn Writer.number(edit self, number: Number, edit scale: Scale) {
  order = scale.order()
  shifted = number + (1 << order)
  width = shifted.bit_width() - 1
  @output.unary(u32(width - order))
  @fixed(shifted, width)
  scale.adapt(number)
}

// Writes 0, -1, 1, -2, 2… as 0, 1, 2, 3, 4…
pub fn Writer.signed(edit self, value: Int, edit scale: Scale) {
  require -(1 << (max_width - 1)) <= value < 1 << (max_width - 1)

  @number(if value < 0 { -2 * value - 1 } else { 2 * value }, edit scale)
}

pub fn Writer.finish(take self) -> List<u8> { (take @output).finish() }

pub type Reader { input: bits.Reader }

pub fn Reader.new(bytes: [u8]) -> Reader { Reader { input: bits.reader(bytes) } }

pub spec fn Reader.bits_left(self) -> Int { @input.remaining() }

fn Reader.fixed(edit self, width: Width) -> Number fails Malformed {
  claim if succeeds {
    result < 1 << width and @bits_left() == old @bits_left() - width
  }

  high = @input.unsigned(max(width - 32, 0)) catch _ { fail Malformed {} }
  low = @input.unsigned(min(width, 32)) catch _ { fail Malformed {} }
  (high << 32) + low
}

pub fn Reader.flag(edit self) -> Bool fails Malformed { @fixed(1) == 1 }

pub fn Reader.choice(edit self, count: Size) -> Size fails Malformed {
  claim if succeeds { result < count and @bits_left() <= old @bits_left() }

  if count == 0 { fail Malformed {} }
  index = @fixed((count - 1).bit_width())
  if index >= count { fail Malformed {} }
  index
}

pub fn Reader.number(edit self, edit scale: Scale) -> Number fails Malformed {
  // A large number can't be cheap, whatever the scale.
  claim if succeeds {
    @bits_left() < old @bits_left() and result < 1 << (old @bits_left() - @bits_left() - 1)
  }

  order = scale.order()
  zeros = @input.unary() catch _ { fail Malformed {} }
  if zeros > max_width - order { fail Malformed {} }
  width = order + zeros
  number = Number.of((1 << width) - (1 << order) + @fixed(width)) else fail Malformed {}
  scale.adapt(number)
  number
}

pub fn Reader.signed(edit self, edit scale: Scale) -> Int fails Malformed {
  number = @number(edit scale)
  if number % 2 == 1 { -(number / 2) - 1 } else { number / 2 }
}

// Fails unless all that's left is the zeros that fill the last byte.
pub fn Reader.finish(edit self) fails Malformed {
  if @input.align() != 0 or @input.remaining() > 0 { fail Malformed {} }
}
