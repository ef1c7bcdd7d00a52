// A reusable buffer for a batch's report.
import ./short { Short }
import ./wide { Wide, max_limbs }

// Copying this many bytes takes one instruction, where an exact count takes a call.
pub const stride = 32

// What's been written is bytes[..size].
pub type Output { bytes: List<u8> = [], size: Size = 0 }

pub fn Output.new() -> Output { Output {} }

pub fn Output.written(self) -> [u8] { @bytes[..@size] }

pub fn Output.reserve(edit self, size: Size) {
  if @bytes.is_empty() { @bytes.reserve(size) }
}

pub fn Output.clear(edit self) { @size = 0 }

inline fn Output.make_room(edit self, more: Size) {
  if @size + more > @bytes.size { @grow(more) }
}

fn Output.grow(edit self, more: Size) { @bytes.grow_by(more + 4096, 0) }

pub inline fn Output.add(edit self, text: [u8]) {
  @make_room(text.size)
  @bytes[@size..@size + text.size].copy_from(text)
  @size += text.size
}

// Adds the first `size` bytes. This is quickest if there are some to spare.
pub inline fn Output.add_start_of(edit self, text: [u8], size: Size) {
  if size > stride or text.size < stride { return @add(text[..size]) }
  @add(text[..stride])
  @size -= stride - size
}

// Writes a number as exact.Number does: in full, with no zeros at the end of its fraction.
// The number is digits * 10^exponent, and its digits can start with zeros.
pub fn Output.add_decimal(edit self, negative: Bool, digits: [u8], exponent: Int) {
  first = digits.skip(0, "0")
  if first == digits.size { return @add("0") }

  var end = digits.size
  while digits[end - 1] == '0' { end -= 1 }
  significant = digits[first..end]
  point = digits.size - first + exponent

  if negative { @add("-") }
  if point <= 0 {
    @add("0.")
    @add_zeros(-point)
    @add(significant)
  } else if point < significant.size {
    @add(significant[..point])
    @add(".")
    @add(significant[point..])
  } else {
    @add(significant)
    @add_zeros(point - significant.size)
  }
}

fn Output.add_zeros(edit self, count: Size) {
  @make_room(count)
  @bytes[@size..@size + count].fill('0')
  @size += count
}

pub fn Output.add_short(edit self, number: Short) {
  magnitude = u64(number.digits.abs())
  var digits = [u8(0); 24]
  digits.store_le64(0, eight_digits(magnitude / 10_000_000_000_000_000))
  digits.store_le64(8, eight_digits(magnitude / 100_000_000 % 100_000_000))
  digits.store_le64(16, eight_digits(magnitude % 100_000_000))
  @add_decimal(number.digits < 0, digits, number.exponent)
}

// Writes number * 10^exponent, rounded as places.shown does.
pub fn Output.add_wide(edit self, number: Wide<max_limbs>, exponent: Int, places: Size?) {
  var magnitude = copy number, used = max_limbs
  if number.is_negative() { magnitude.negate() }
  var rest = copy magnitude.limbs

  var digits = [u8(0); 20 * max_limbs], start = digits.size
  loop {
    while used > 0 and rest[used - 1] == 0 { used -= 1 }
    if used == 0 { break }

    var sixteen: u64 = 0
    for i in reverse 0..used {
      (rest[i], sixteen) = sixteen.div_wide(rest[i], 10_000_000_000_000_000)
    }

    start -= 16
    digits.store_le64(start, eight_digits(sixteen / 100_000_000))
    digits.store_le64(start + 8, eight_digits(sixteen % 100_000_000))
  }

  if places is some(count) and -exponent > count {
    return @add_rounded(number.is_negative(), edit digits[start..], exponent, count)
  }

  @add_decimal(number.is_negative(), digits[start..], exponent)
}

// Takes a number that has more places than that. A tie goes away from zero.
fn Output.add_rounded(edit self, negative: Bool, edit digits: [u8], exponent: Int, places: Size) {
  require -exponent > places

  kept = digits.size + exponent + places
  if kept < 0 { return @add("0") }
  if digits[kept] < '5' { return @add_decimal(negative, digits[..kept], -places) }

  // Any nines at the end carry, and become zeros.
  last = digits[..kept].find_last_where(digit => digit != '9')
    else return @add_decimal(negative, "1", kept - places)
  digits[last] += 1
  @add_decimal(negative, digits[..last + 1], kept - (last + 1) - places)
}

// Returns the number's eight characters, with the first in the lowest byte. Each step divides
// every part of the word at once, by multiplying.
pub inline fn eight_digits(number: u64) -> u64 {
  require number < 100_000_000

  fours = (number / 10_000) | ((number % 10_000) << 32)
  hundreds = ((fours * 10_486) >> 20) & 0x7f_0000_007f
  twos = hundreds | ((fours - 100 * hundreds) << 16)
  tens = ((twos * 103) >> 10) & 0x000f_000f_000f_000f
  tens | ((twos - 10 * tens) << 8) | 0x3030_3030_3030_3030
}
