// The pieces that the mapping file and the trace share.

pub data BadLine { number: Int, problem: Text }

pub fn without_comment(line: [u8]) -> [u8] { line[..line.find_or_end('#')] }

// An address is hexadecimal, with or without 0x.
pub fn parse_address(word: [u8]) -> u64? {
  digits = word.strip_prefix("0x") else word
  if digits.is_empty() { return none }

  var address: u64 = 0
  for byte in digits {
    digit = try byte.to_digit(16)
    if address >> 60 != 0 { return none }
    address = (address << 4) | u64(digit)
  }

  address
}

const each_byte: u64 = 0x0101_0101_0101_0101

// Reads the last `count` of eight bytes, or all if it's larger, which were loaded as a big-endian
// word. Returns their value, and a word that's 0 only if they're all hexadecimal digits.
pub inline fn last_hex_digits(word: u64, count: u64) -> (u64, u64) {
  kept = if count < 8 { ~(u64.max_value() <<% Int((count <<% 3) & 63)) } else { u64.max_value() }
  letters = (word >> 6) & each_byte
  values = ((word & (0x0f * each_byte)) +% (letters <<% 3) +% letters) & (0x0f * each_byte) & kept

  // A byte is a digit if it's how its own value is spelled, in small letters.
  tens = ((values +% 6 * each_byte) >> 4) & each_byte
  spelled = values +% 0x30 * each_byte +% (((tens <<% 8) -% tens) & (0x27 * each_byte))
  wrong = (spelled ^ (word | (letters <<% 5))) & kept

  pairs = (values | (values >> 4)) & 0x00ff_00ff_00ff_00ff
  fours = (pairs | (pairs >> 8)) & 0x0000_ffff_0000_ffff
  ((fours | (fours >> 16)) & 0xffff_ffff, wrong)
}

pub fn address_text(address: u64) -> Text { "0x{address.hex(1)}" }

test "an address reads back as it's written" (address: u64) {
  expect parse_address(address_text(address)) == address
  expect parse_address(address.hex(20).upper_ascii()) == address
}

test "what isn't a 64-bit hexadecimal number is refused" {
  expect parse_address(each("", "0x", "12g", "-1", "+1", "1_0", "10000000000000000")) is none
}

test "eight digits at once read as they do one at a time" {
  for at in 0..8 {
    for byte in 0..256 {
      var bytes = copy "9aF07c1E".bytes
      bytes[at] = u8(byte)
      for count in 1..=8 {
        (value, wrong) = last_hex_digits(bytes.load_be64(0), u64(count))
        expect bytes[8 - count..].parse_digits_u64(16) == (if wrong == 0 { value } else { none })
      }
    }
  }
}
