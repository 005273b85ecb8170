test "a number is written with no more decimals than it has" {
  expect [0, 10_000_000, 66_600, -400_000, -16_000_000].map(write)
    == ["0", "10", "0.0666", "-0.4", "-16"]
}

test "a number that was written reads back" (n: i32) {
  millionths = Int(n) % 50_000_000
  expect read(write(millionths)) == millionths
  expect read_millimeters(write_millimeters(millionths / 1000)) == millionths / 1000
}

test "a number may have a sign, a comma, or any number of digits" {
  expect read("4,5") == 4_500_000 and read("+.5") == 500_000 and read("-0") == 0
  expect read("00000000000000000000007.10000000000000000000009") == 7_100_000
  expect read("99999999999999999999999") == 1_000_000_000
}

test "nothing else is a number" {
  expect read(
    each("", "-", ".", "4,", "ten", "1e1", "NaN", "1.2,3", "--1", "-+1", "1.-2", "4m", "٤")
  ) is none
}

test "meters go to the nearest millimeter" {
  expect ["1.0005", "1.00049999", "-1.0005", "-0.0004"].filter_map(read_millimeters)
    == [1001, 1000, -1001, 0]
}
