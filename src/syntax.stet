// The pieces that the mapping file and the trace share.

pub type Input = mappings | trace

pub data BadLine { input: Input, number: Int, problem: Text }

// Some editors put one at the start of a file.
pub fn without_byte_order_mark(text: [u8]) -> [u8] { text.strip_prefix("\u{feff}") else text }

// Someone who took a carriage return for a line's end would see another line here.
pub spec fn has_text_after_return(line: [u8]) -> Bool {
  any j in 0..line.size {
    line[j] is not ' ' | '\t' | '\r' and any i in 0..j { line[i] == '\r' }
  }
}

pub const stray_return = "a carriage return doesn't end a line: use LF or CR LF"

// Returns none if there's text after a carriage return, even in the comment.
pub inline fn without_comment(line: [u8]) -> [u8]? {
  claim (result is none) == has_text_after_return(line)

  end = line.find_or_end('\r')
  if not line[end..].all(byte => byte is ' ' | '\t' | '\r') { return none }
  line[..line[..end].find_or_end('#')]
}

// An address is hexadecimal, with or without 0x.
pub fn parse_address(word: [u8]) -> u64? {
  digits = word.strip_prefix("0x") else word
  if digits.is_empty() { return none }

  var address: u64 = 0
  for byte in digits {
    digit = try byte.to_digit(16)
    if address >> 60 != 0 { return none }
    address = (address << 4) | u64(digit)
  }

  address
}

const each_byte: u64 = 0x0101_0101_0101_0101

// Reads a number of `count` digits, from the eight bytes that start with its first and the eight
// that end with its last, as big-endian words. It's only valid if they're 1 to 16 hexadecimal
// digits.
pub inline fn hex_number(first: u64, last: u64, count: u64) -> (u64, Bool) {
  // A short number is all in the first word.
  is_long = count > 8
  spare_bits = Int((0 -% (count <<% 3)) & 63)
  (leading, wrong_leading) = hex_digits(first >> spare_bits, u64.max_value() >> spare_bits)
  (trailing, wrong_trailing) = hex_digits(last, if is_long { u64.max_value() } else { 0 })
  number = if is_long { (leading <<% 32) | trailing } else { leading }
  (number, (count -% 1 < 16) & (wrong_leading | wrong_trailing == 0))
}

// Returns the value of the bytes that are `kept`, and a word that's 0 only if they're all digits.
inline fn hex_digits(word: u64, kept: u64) -> (u64, u64) {
  letters = (word >> 6) & each_byte
  values = (word +% (letters <<% 3) +% letters) & (0x0f * each_byte) & kept

  // A byte is a digit if it's how its own value is spelled, in small letters.
  tens = ((values +% 6 * each_byte) >> 4) & each_byte
  spelled = values +% 0x30 * each_byte +% (((tens <<% 8) -% tens) & (0x27 * each_byte))
  wrong = (spelled ^ (word | (letters <<% 5))) & kept

  pairs = (values | (values >> 4)) & 0x00ff_00ff_00ff_00ff
  fours = (pairs | (pairs >> 8)) & 0x0000_ffff_0000_ffff
  ((fours | (fours >> 16)) & 0xffff_ffff, wrong)
}

pub fn address_text(address: u64) -> Text { "0x{address.hex(1)}" }

test "an address reads back as it's written" (address: u64) {
  expect parse_address(address_text(address)) == address
  expect parse_address(address.hex(20).upper_ascii()) == address
}

test "what isn't a 64-bit hexadecimal number is refused" {
  expect parse_address(each("", "0x", "12g", "-1", "+1", "1_0", "10000000000000000")) is none
}

test "digits that are read at once give what they do one at a time" {
  for count in 0..=17 {
    for at in 7..=8 + count {
      for byte in 0..256 {
        var bytes = copy "        9aF07c1E5bD2e8A4f         ".bytes
        bytes[at] = u8(byte)
        (number, is_valid) = hex_number(bytes.load_be64(8), bytes.load_be64(count), u64(count))
        expected = if count <= 16 { bytes[8..8 + count].parse_digits_u64(16) } else { none }
        expect expected == (if is_valid { number } else { none })
      }
    }
  }
}
