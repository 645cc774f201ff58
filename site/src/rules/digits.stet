// Apps in Jordan show counts in either of two sets of digits.

const eastern_digits: List<Text> = ["٠", "١", "٢", "٣", "٤", "٥", "٦", "٧", "٨", "٩"]

pub fn write(count: Int, is_eastern: Bool = false) -> Text {
  western = count.with_commas()
  if not is_eastern { return western }
  var text = western.replace(",", "٬")
  for value, digit in eastern_digits { text = text.replace("{value}", digit) }
  text
}

// Reads a whole number in either set of digits, or a mix. If it has separators, they have to be
// where `write` puts them, so that 1,5 isn't taken for 15.
pub fn read(text: Str) -> Int? {
  var western = text.trim().replace("٬", ",")
  for value, digit in eastern_digits { western = western.replace(digit, "{value}") }
  count = try western.replace(",", "").to_int()
  if western.has(',') and western != count.with_commas() { none } else { count }
}

expect write(1_234_567_890, is_eastern: true) == "١٬٢٣٤٬٥٦٧٬٨٩٠"
expect write(1003) == "1,003"
expect read(" 1٠٢ ") == 102 and read("٠٠٧") == 7
expect ["", "١٫٥", "1.5", "1,5", "١٬٥", "1e3", "٩".repeat(20)].all(text => read(text) is none)

test "any number that's written is read back" (count: Int, is_eastern: Bool) {
  expect read(write(count, is_eastern: is_eastern)) == count
}
