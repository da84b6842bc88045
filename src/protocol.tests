fn is_accepted(line: Str) -> Bool {
  _ = parse(line) catch _ { return false }
  true
}

test "every command that help lists can be typed as it's shown, in either case" {
  for line in help.lines() {
    usage = line.cut_text("  ").0.replace("[NAME]", "NAME")
    for typed in [usage.lower_ascii(), " {usage.upper_ascii()} "] { expect is_accepted(typed) }
  }
}

test "a command with the wrong words is told apart from a line that isn't one" {
  for line in ["march", "march Long Town", "send", "join ann", "help me"] {
    expect parse(line) fails :usage
  }

  expect parse("GET / HTTP/1.1") fails :unknown
  expect parse([0xff]) fails :unknown
  expect parse("join ann* blue") fails :bad_name
}

test "a tab after the recipient's name doesn't cost the dispatch its first word" {
  expect parse("send bob\tdon't attack") == :order(:send("bob", "don't attack"))
}

test "no line makes the parser panic" (line: List<u8>) {
  _ = parse(line) catch _ {}
}
