test "the built-in map is valid" {
  atlas = built_in()
  expect atlas.homes.get("blue") == atlas.town("WESTMARK")
  expect atlas.leagues_between(atlas.homes["blue"], atlas.homes["red"]) == 12
}

test "a bad map is told where and why" {
  cases: List<(Text, Problem)> = [
    ("town A", :unknown_line),
    ("road A C", :unknown_line),
    ("road A Ç 1", :bad_name),
    ("company bl_ue A", :bad_name),
    ("road A C 0", :bad_length),
    ("road A C 101", :bad_length),
    ("road A C far", :bad_length),
    ("road A a 1", :loop_road),
    ("road b a 5", :second_road),
    ("company Blue B", :second_company),
    ("company red C", :no_such_town),
  ]
  for (line, expected) in cases {
    expect parse("company blue A\nroad A B 2\n{line}") fails BadMap { problem, line: some(3) }
      and problem == expected
  }

  expect parse("") fails BadMap { problem: :no_company, .. }
  expect parse("company blue A\nroad A B 2\nroad C D 2") fails BadMap { problem: :disconnected, .. }
}

test "a map may have 1,000 places, and no more" {
  var text = "company blue t0\n"
  for i in 0..9 { text.add("road t{i} t{i + 1} 100\n") }
  expect parse("{text}road t9 end 99").place_count() == 1_000
  expect parse("{text}road t9 end 100") fails BadMap { problem: :too_large, .. }
}

test "no text makes the reader panic" (text: Text) {
  _ = parse(text) catch _ {}
}
