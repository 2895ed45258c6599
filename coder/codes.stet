// Writes and reads numbers in as few bits as their usual size allows.
//
// A number n is written in the Exp-Golomb code of order k. If n + 2^k has w bits, that's w - k - 1
// zeros and then those bits, highest first. Each kind of number has its own Scale, which picks k
// from the earlier numbers of that kind.
//
// In claims, a value's code is the list of its bits. Each writer claims to add that code, and each
// reader claims to return the value whose code is next.

import cursor/bits

must not panic

part proofs/codes

const max_width = 62

pub type Number = Int where 0 <= it < 1 << max_width
pub type Signed = Int where -(1 << (max_width - 1)) <= it < 1 << (max_width - 1)
pub type Width = Int where 0 <= it <= max_width

// The bits ran out, or say something that no encoder writes.
pub data Malformed {}

// A moving average of the numbers' widths, in sixteenths of a bit.
pub type Scale { average: Int } where 0 <= average <= 16 * max_width

pub fn Scale.new(usual_width: Width) -> Scale { Scale { average: 16 * usual_width } }

fn Scale.order(self) -> Int {
  claim 0 <= result < max_width

  max(@average - 8, 0) / 16
}

pub fn Scale.after(self, number: Number) -> Scale {
  Scale { average: (7 * @average + 16 * number.bit_width()) / 8 }
}

// Returns 0, 1, 2, 3, 4… for 0, -1, 1, -2, 2…
pub fn zigzag(value: Signed) -> Number {
  if value < 0 { -2 * value - 1 } else { 2 * value }
}

// The lowest `width` bits of `value`, highest first.
spec fn binary(value: Int, width: Int) -> [Int] {
  decreases width
  claim result.size == max(width, 0)

  if width <= 0 { [] } else { binary(value / 2, width - 1) + [value % 2] }
}

spec fn unary(zeros: Int) -> [Int] { range_list(0, zeros + 1).map(at => Int(at == zeros)) }

pub spec fn number_code(number: Number, scale: Scale) -> [Int] {
  opaque

  width = width_of(number, scale)
  unary(width - scale.order()) + binary(number + (1 << scale.order()) - (1 << width), width)
}

// How many bits follow the first 1 in a number's code.
fn width_of(number: Number, scale: Scale) -> Width {
  claim result >= scale.order() and 1 << result <= number + (1 << scale.order()) < 2 * (1 << result)

  (number + (1 << scale.order())).bit_width() - 1
}

pub spec fn bits_of(bytes: [u8]) -> [Int] {
  range_list(0, 8 * bytes.size).map(at => bits.bit_at(bytes, at))
}

// The last byte has `spare` bits that aren't written yet.
pub type Writer { bytes: List<u8> = [], spare: Int = 0 } where 0 <= spare < 8
  claim @spare == 0 or (@bytes.size > 0 and ends_in_zeros(@bytes[@bytes.size - 1], @spare))

pub fn Writer.new() -> Writer { Writer {} }

pub spec fn Writer.written(self) -> [Int] {
  opaque

  bits_of(@bytes)[..8 * @bytes.size - @spare]
}

pub fn Writer.flag(edit self, is_set: Bool) {
  claim @written() == old @written() + [Int(is_set)]

  if @spare == 0 {
    @bytes.push(with_bit(0, 7, is_set))
    @spare = 7
  } else {
    @spare -= 1
    @bytes[@bytes.size - 1] = with_bit(@bytes[@bytes.size - 1], @spare, is_set)
  }
}

spec fn ends_in_zeros(byte: u8, count: Int) -> Bool {
  every at in 0..8 { at >= count or Int(byte >> at) % 2 == 0 }
}

fn with_bit(byte: u8, place: Int, is_set: Bool) -> u8 {
  require 0 <= place < 8
  claim every at in 0..8 {
    Int(result >> at) % 2 == if at == place and is_set { 1 } else { Int(byte >> at) % 2 }
  }

  byte | (u8(is_set) << place)
}

// Writes the lowest `width` bits of `value`.
fn Writer.fixed(edit self, value: Number, width: Width) {
  claim @written() == old @written() + binary(value, width)

  for done in 0..width {
    invariant @written() == old @written() + binary(value >> (width - done), done)

    prove (value >> (width - done - 1)) / 2 == value >> (width - done)
    @flag((value >> (width - done - 1)) % 2 == 1)
  }
}

// Writes this many zeros, and then a one.
fn Writer.unary(edit self, count: Width) {
  claim @written() == old @written() + unary(count)

  for done in 0..count + 1 { @flag(done == count) }
}

// Writes one of the numbers below `count`, in as many bits as the largest of them needs.
pub fn Writer.choice(edit self, index: Size, count: Size) {
  require index < count

  @fixed(index, (count - 1).bit_width())
}

pub fn Writer.number(edit self, number: Number, edit scale: Scale) {
  claim @written() == old @written() + number_code(number, old scale)
  claim scale == (old scale).after(number)

  width = width_of(number, scale)
  @unary(width - scale.order())
  @fixed(number + (1 << scale.order()) - (1 << width), width)
  scale = scale.after(number)
}

pub fn Writer.signed(edit self, value: Signed, edit scale: Scale) {
  @number(zigzag(value), edit scale)
}

// Whether the bits are `code`, and then zeros that don't fill a byte.
pub spec fn is_padded(all: [Int], code: [Int]) -> Bool {
  code.is_prefix_of(all) and all.size < code.size + 8 and every bit in all[code.size..] { bit == 0 }
}

pub fn Writer.finish(take self) -> List<u8> {
  claim is_padded(bits_of(result), (old self).written())

  @bytes
}

// `position` counts the bits that have been read.
pub type Reader { bytes: [u8], position: Int = 0 } where 0 <= position <= 8 * bytes.size

pub fn Reader.new(bytes: [u8]) -> Reader {
  claim result.rest() == bits_of(bytes)

  Reader { bytes }
}

pub spec fn Reader.bits_left(self) -> Int { 8 * @bytes.size - @position }

pub spec fn Reader.rest(self) -> [Int] {
  opaque

  bits_of(@bytes)[@position..]
}

pub spec fn Reader.has_next(self, code: [Int]) -> Bool { code.is_prefix_of(@rest()) }

pub spec fn Reader.rest_after(self, code: [Int]) -> [Int] {
  @rest()[min(code.size, @rest().size)..]
}

pub spec fn Reader.has_read(self, code: [Int], since: Reader) -> Bool {
  since.rest() == code + @rest()
}

pub fn Reader.flag(edit self) -> Bool fails Malformed {
  claim succeeds == (old @rest().size > 0)
  claim if succeeds {
    @has_read([Int(result)], old self) and @bits_left() == old @bits_left() - 1
  }

  byte = @bytes.get(@position / 8) else fail Malformed {}
  is_set = Int(byte >> (7 - @position % 8)) % 2 == 1
  @position += 1
  is_set
}

// One load gives up to 57 bits. That's nearly always enough, and any more are read one by one.
fn Reader.loadable(self) -> Width { min(8 * @bytes.size - @position, 57) }

inline fn Reader.peek(self, width: Width) -> Int {
  require width <= @loadable()
  claim result == bits.number_at(@bytes, @position, width) and result < 1 << width

  var input = bits.reader(@bytes)
  input.skip(@position) catch _ { never }
  input.unsigned(width) catch _ { never }
}

fn Reader.fixed(edit self, width: Width) -> Number fails Malformed {
  claim succeeds == (old @rest().size >= width)
  claim if succeeds {
    result < 1 << width and @bits_left() == old @bits_left() - width
  }

  claim every written in 0..1 << width {
    if (old self).has_next(binary(written, width)) {
      succeeds and result == written and @has_read(binary(written, width), old self)
    }
  }

  loaded = min(width, @loadable())
  var value = @peek(loaded)
  proof binary_of_number_at(@bytes, @position, loaded)
  @position += loaded

  for done in loaded..width {
    invariant 0 <= value < 1 << done and @bits_left() == old @bits_left() - done
    invariant @has_read(binary(value, done), old self)

    value = 2 * value + Int(@flag())
  }

  proof has_one_value(value, width)
  value
}

// Reads up to and including a one, and returns how many zeros came before it.
fn Reader.unary(edit self, most: Width) -> Width fails Malformed {
  claim if succeeds {
    result <= most and @bits_left() == old @bits_left() - result - 1
  }

  claim every count in 0..=most {
    if (old self).has_next(unary(count)) {
      succeeds and result == count and @has_read(unary(count), old self)
    }
  }

  loaded = @loadable()
  skipped = min(loaded - @peek(loaded).bit_width(), most)
  proof starts_with_zeros(@bytes, @position, loaded, skipped)
  @position += skipped

  for done in skipped..most + 1 {
    invariant @has_read(unary(done)[..done], old self) and @bits_left() == old @bits_left() - done

    if @flag() { return done }
  }

  fail Malformed {}
}

pub fn Reader.choice(edit self, count: Size) -> Size fails Malformed {
  claim if succeeds { result < count and @bits_left() <= old @bits_left() }

  if count == 0 { fail Malformed {} }
  index = @fixed((count - 1).bit_width())
  if index >= count { fail Malformed {} }
  index
}

pub fn Reader.number(edit self, edit scale: Scale) -> Number fails Malformed {
  // A large number can't be cheap, whatever the scale.
  claim if succeeds {
    @bits_left() < old @bits_left() and result < 1 << (old @bits_left() - @bits_left() - 1)
  }

  claim if succeeds { scale == (old scale).after(result) }
  claim every written: Number {
    if (old self).has_next(number_code(written, old scale)) {
      succeeds and result == written and @has_read(number_code(written, old scale), old self)
    }
  }

  order = scale.order()
  width = order + @unary(max_width - order)

  number = Number.of((1 << width) - (1 << order) + @fixed(width)) else fail Malformed {}
  scale = scale.after(number)
  number
}

pub fn Reader.signed(edit self, edit scale: Scale) -> Signed fails Malformed {
  claim if succeeds {
    @bits_left() < old @bits_left() and scale == (old scale).after(zigzag(result))
  }

  claim every written: Signed {
    if (old self).has_next(number_code(zigzag(written), old scale)) {
      succeeds
        and result == written
        and @has_read(number_code(zigzag(written), old scale), old self)
    }
  }

  number = @number(edit scale)
  if number % 2 == 1 { -(number / 2) - 1 } else { number / 2 }
}

// Fails unless all that's left is the zeros that fill the last byte.
pub fn Reader.finish(take self) fails Malformed {
  claim if is_padded(old @rest(), []) { succeeds }

  left = 8 * @bytes.size - @position
  if left >= 8 { fail Malformed {} }
  for done in 0..left {
    invariant @rest() == (old self).rest()[done..]

    if @flag() { fail Malformed {} }
  }
}
