expect parse("  JOIN  Den\tAnn ") == :join("den", "ann", none)
expect parse("dance") fails :unknown_command
expect parse([0xff, 0xfe]) fails :unknown_command

test "a name is 1 to 20 plain characters" {
  expect parse("join den {"a".repeat(20)}") is :join(_, _, _)
  expect parse("join den {each("", "a".repeat(21), "error:", "zoë", "a b c")}") fails :bad_join
}

test "a password is written and read like a name" {
  word = each("a", "a-_9".repeat(5))
  expect parse("join den ann {word.upper_ascii()}") == :join("den", "ann", Password(word))
  expect parse("join den ann {each("a".repeat(21), "plum!", "zoë", "a b")}") fails :bad_join
}

test "rename takes one name, which is written as in join" {
  name = each("a", "a-_9".repeat(5))
  expect parse("RENAME {name.upper_ascii()}") == :rename(name)
  expect parse("rename {each("", "a".repeat(21), "c!t", "zoë", "a b")}") fails :bad_rename
}

test "start takes a number of squares and a seed" {
  expect parse("start") == :start(6, none)
  expect parse("start 1") == :start(1, none)
  expect parse("start 99 42") == :start(99, 42)
  expect parse(
    "start {each("0", "100", "six", "6 x", "6 1 1", "6 {"9".repeat(30)}")}"
  ) fails :bad_start
}

test "a tape is straight unless it says twist" {
  first = Edge { square: 0, side: :n }
  second = Edge { square: 11, side: :w }
  expect parse("tape 1n 12W {each("", "straight")}")
    == :tape(Move { first, second, join: :straight })
  expect parse("tape 1n 12w twist") == :tape(Move { first, second, join: :twist })
}

test "a tape needs two edges" {
  bad = each("", "n", "1", "0n", "-1n", "1nn", "1x", "én", "{"9".repeat(30)}n", "2n twisted")
  expect parse("tape 1n {bad}") fails :bad_tape
  expect parse("tape {bad} 1n") fails :bad_tape
}

test "a bot has a name, and is easy unless it's said to be hard" {
  expect parse("bot Robo {each("", "easy")}") == :add_bot("robo", :easy)
  expect parse("bot robo HARD") == :add_bot("robo", :hard)
  expect parse(
    "bot {each("", "a".repeat(21), "ro!bo hard", "robo clever", "robo hard hard")}"
  ) fails :bad_bot
}

test "dismiss takes one name" {
  expect parse("dismiss Robo") == :dismiss("robo")
  expect parse("dismiss {each("", "ro!bo", "robo tin")}") fails :bad_dismiss
}

test "no line makes the parser panic" (verb: Bool, rest: List<u8>) {
  _ = parse(concat([if verb { "tape 1n " } else { "" }, rest])) catch _ {}
}
