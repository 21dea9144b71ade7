import ./herds { id }

test "bulls and cows keep their order, with comments and line ends as in the books" {
  text = "\u{feff}cow CA:z\r\n# spring\rbull\tUS:b # in stock\n\n\u{feff}  cow CA:a #1\rbull NL:a"
  expect parse(text) == Plan { bulls: [id("US:b"), id("NL:a")], cows: [id("CA:z"), id("CA:a")] }
}

test "a bull's line may end with his number of cows" {
  zeros = "0".repeat(30)
  herd =
    parse("bull US:d {zeros}12 # straws\nbull US:c #3\nbull US:b\t0\nbull US:a 1000000\ncow CA:a")
  expect herd.bulls.map(bull => bull.name) == ["d", "c", "b", "a"]
  expect herd.quotas.map((bull, quota) => "{bull} {quota}") == ["US:d 12", "US:b 0", "US:a 1000000"]
}

const not_a_number = "expected a number of cows from 0 to 1000000, in digits"

test "anything else after a bull is refused" {
  rest = each(
    "1000001",
    "99999999999999999999",
    "-1",
    "-0",
    "+1",
    "2.5",
    "1e3",
    "1_0",
    "1,000",
    "٣",
    "1 2",
    "1#",
  )
  expect refusal("cow CA:a\nbull US:a {rest}") == "line 2 of the plan: {not_a_number}"
}

fn refusal(text: Str) -> Text? {
  _ = parse(text) catch invalid { return invalid.message }
  none
}

test refusal {
  "bull US:a\ncow US:A"           => none
  ""                              => "the plan has no bull"
  "cow CA:a\n# bull US:a"         => "the plan has no bull"
  "bull US:a"                     => "the plan has no cow"
  "bull"                          => "line 1 of the plan: expected bull ID or cow ID"
  "US:a"                          => "line 1 of the plan: expected bull ID or cow ID"
  "Bull US:a"                     => "line 1 of the plan: expected bull ID or cow ID"
  "\r\nbull US:a US:b"            => "line 2 of the plan: {not_a_number}"
  "\r\ncow US:a US:b"             => "line 2 of the plan: expected bull ID or cow ID"
  "bull US:a 1\ncow CA:a 1"       => "line 2 of the plan: expected bull ID or cow ID"
  "bull US:a 1\nbull US:a 2"      => "line 2 of the plan: US:a is listed twice"
  "cow ?"                         => "line 1 of the plan: ? isn't an id such as CA:Maple"
  "bull US:a\rbull US:a"          => "line 2 of the plan: US:a is listed twice"
  "bull US:a\ncow CA:a\ncow US:a" => "line 3 of the plan: US:a is listed twice"
  "cow CH:ü\ncow CH:u\u{308}"     => "line 2 of the plan: CH:ü is listed twice"
}
