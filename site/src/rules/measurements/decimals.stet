// The numbers in measurements. They're whole millionths and never floats, so that the same text
// means the same place in every browser.

pub const one = 1_000_000

// This is far over every limit, so a larger number is refused just as it would be.
const most_units = 1_000

// A comma reads as a point, and decimals after the sixth make no difference.
pub fn read(word: Str) -> Int? {
  unsigned = word.strip_prefix("-") else word.trim_prefix("+")
  with_point = unsigned.replace(",", ".")
  (whole, after_point) = with_point.cut('.')
  fraction = after_point else ""
  is_number = with_point.bytes.last()?.is_digit() == true
    and [whole, fraction].all(part => part.bytes.all(byte => byte.is_digit()))
  if not is_number { return none }

  units = min("0{whole}".to_int() else most_units, most_units)
  size = units * one + try fraction.first_bytes(6).pad_end(6, '0').to_int()
  if word.starts_with("-") { -size } else { size }
}

// Reads meters to the nearest millimeter. A half goes away from zero.
pub fn read_millimeters(word: Str) -> Int? {
  micrometers = try read(word)
  (micrometers + (if micrometers < 0 { -500 } else { 500 })) / 1_000
}

pub fn read_whole(word: Str) -> Int? {
  millionths = try read(word)
  if millionths % one == 0 { millionths / one } else { none }
}

pub fn write(millionths: Int) -> Text {
  (sign, size) = (if millionths < 0 { "-" } else { "" }, millionths.abs())
  "{sign}{size / one}.{(size % one).zero_pad(6)}".without_trailing_zeros()
}

pub fn write_millimeters(millimeters: Int) -> Text { write(millimeters * 1_000) }
