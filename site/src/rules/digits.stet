// Apps in Jordan show counts in either of two sets of digits.

const eastern_digits: List<Text> = ["٠", "١", "٢", "٣", "٤", "٥", "٦", "٧", "٨", "٩"]

pub fn write(count: Int, is_eastern: Bool = false) -> Text {
  western = count.with_commas()
  if not is_eastern { return western }
  var text = western.replace(",", "٬")
  for value, digit in eastern_digits { text = text.replace("{value}", digit) }
  text
}

expect write(1_234_567_890, is_eastern: true) == "١٬٢٣٤٬٥٦٧٬٨٩٠"
expect write(1003) == "1,003"
