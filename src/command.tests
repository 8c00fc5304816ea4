expect parse("  JOIN  Den\tAnn ") == :join("den", "ann")
expect parse("dance") fails :unknown_command
expect parse([0xff, 0xfe]) fails :unknown_command

test "a name is 1 to 20 plain characters" {
  expect parse("join den {"a".repeat(20)}") is :join(_, _)
  expect parse("join den {each("", "a".repeat(21), "error:", "zoë", "a b")}") fails :bad_join
}
