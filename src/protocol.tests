fn is_accepted(line: Str) -> Bool {
  _ = parse(line) catch _ { return false }
  true
}

test "every command that help lists can be typed as it's shown, in either case" {
  for line in help.lines() {
    usage = line.cut_text("  ").0.replace("[NAME]", "NAME")
    for typed in [usage.lower_ascii(), " {usage.upper_ascii()} "] { expect is_accepted(typed) }
  }
}

test "a command with the wrong words is told apart from a line that isn't one" {
  for line in [
    "march", "march Long Town", "send", "ask", "answer", "join ann", "help me", "referee \t",
  ] {
    expect parse(line) fails :usage
  }

  expect parse("GET / HTTP/1.1") fails :unknown
  expect parse([0xff]) fails :unknown
  expect parse("join ann* blue") fails :bad_name
}

test "a tab after the recipient's name doesn't cost the dispatch its first word" {
  expect parse("send bob\tdon't attack") == :order(:send("bob", "don't attack"))
}

table Blank       | text: Str {
  space           | " "
  tab             | "\t"
  form_feed       | "\u{c}"
  carriage_return | "\r"
}

fn typed(blanks: [Blank]) -> Text { blanks.map(it => it.text).join("") }

test "a message is taken just as it was typed, whatever blanks are around it" (
  before: List<Blank>,
  gap: (Blank, List<Blank>),
  after: List<Blank>,
  words: Words,
) {
  message = Words.of("first {words} last") else return
  cases: List<(Text, Order)> = [
    ("send bob", :send("bob", message)),
    ("ask bob", :ask("bob", message)),
    ("answer bob", :answer("bob", message)),
    ("say", :say(message)),
    ("note", :note(message)),
  ]
  for (command, order) in cases {
    line = "{typed(before)}{command}{gap.0.text}{typed(gap.1)}{message}{typed(after)}"
    expect parse(line) == :order(order)
  }
}

test "any blank may stand for a space in any command, but only a tab may before the referee's key" {
  blank = each(Blank.all)
  for line in help.lines() {
    usage = line.cut_text("  ").0.replace("[NAME]", "NAME")
    is_in_key = usage == "referee KEY" and blank is :form_feed | :carriage_return
    expected: Request = if is_in_key {
      :sign_in(:referee(concat([blank.text, "KEY"])))
    } else {
      parse(usage)
    }

    expect parse(usage.replace(" ", blank.text)) == expected
  }
}

test "a message in Latin-1 is told that it has to be UTF-8" {
  expect parse(concat(["say caf", [0xe9]])) fails :bad_words
}

test "whatever bytes follow a command, it isn't called unknown, and no message is altered" (
  rest: List<u8>,
) {
  for line in help.lines() {
    command = line.cut(' ').0
    for start in ["{command} ", "{command} bob "] {
      sent = concat([start, rest])
      request = parse(sent) catch refusal {
        expect refusal != :unknown
        continue
      }

      if request is :order(
        :say(words) | :note(words) | :send(_, words) | :ask(_, words) | :answer(_, words)
      ) {
        expect sent.trim().ends_with(words)
      }
    }
  }
}

test "no line makes the parser panic" (line: List<u8>) {
  _ = parse(line) catch _ {}
}
