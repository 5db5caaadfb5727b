test "spaces and dashes both separate the cues, and a leading zero may be left out" {
  text = each("05 * 127", "5-*-127", "05 - * - 127", " -5  *--127- ")
  expect parse(text) == [:number("05"), :errand, :number("127")]
}

test "a number may be of any size" {
  expect parse("0 {"9".repeat(30)}") == [:number("00"), :number("9".repeat(30))]
}

test "a string with no cues is refused" { expect parse(each("", " ", "-", " - - ")) fails :empty }

test "anything but numbers and stars is refused" {
  text = each("23 x 27", "23 Station", "23,27", "+23", "2.3", "2_3", "44 ~ 44", "23*", "**", "２３")
  expect parse(text) fails :not_a_cue
}
