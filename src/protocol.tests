test "no comment changes what a line means" (comment: List<u8>) {
  line = each("", "PATHS ", "LOSS router phone 60", "WALK phone hall 1.5 lounge")
  expect parse(concat([line, "#", comment])) == parse(line)
}
