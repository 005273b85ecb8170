// The numbers in measurements. They're whole millionths and never floats, so that the same text
// means the same place in every browser.

pub const one = 1_000_000

pub fn write(millionths: Int) -> Text {
  (sign, size) = (if millionths < 0 { "-" } else { "" }, millionths.abs())
  "{sign}{size / one}.{(size % one).zero_pad(6)}".without_trailing_zeros()
}

pub fn write_millimeters(millimeters: Int) -> Text { write(millimeters * 1_000) }

expect [0, 10_000_000, 66_600, -400_000, -16_000_000].map(write)
  == ["0", "10", "0.0666", "-0.4", "-16"]
