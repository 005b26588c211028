// The pieces that the mapping file and the trace share.

pub data BadLine { number: Int, problem: Text }

pub fn without_comment(line: [u8]) -> [u8] { line[..line.find_or_end('#')] }

// An address is hexadecimal, with or without 0x.
pub fn parse_address(word: [u8]) -> u64? {
  digits = word.strip_prefix("0x") else word
  if digits.is_empty() { return none }

  var address: u64 = 0
  for byte in digits {
    digit = try byte.to_digit(16)
    if address >> 60 != 0 { return none }
    address = (address << 4) | u64(digit)
  }

  address
}

pub fn address_text(address: u64) -> Text { "0x{address.hex(1)}" }

test "an address reads back as it's written" (address: u64) {
  expect parse_address(address_text(address)) == address
  expect parse_address(address.hex(20).upper_ascii()) == address
}

test "what isn't a 64-bit hexadecimal number is refused" {
  expect parse_address(each("", "0x", "12g", "-1", "+1", "1_0", "10000000000000000")) is none
}
