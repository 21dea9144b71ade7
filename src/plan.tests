import ./herds { id }

test "bulls and cows keep their order, with comments and line ends as in the books" {
  text = "\u{feff}cow CA:z\r\n# spring\rbull\tUS:b # in stock\n\n\u{feff}  cow CA:a#1\rbull NL:a"
  expect parse(text) == Plan { bulls: [id("US:b"), id("NL:a")], cows: [id("CA:z"), id("CA:a#1")] }
}

fn refusal(text: Str) -> Text? {
  _ = parse(text) catch invalid { return invalid.message }
  none
}

test refusal {
  "bull US:a\ncow US:A"           => none
  ""                              => "the plan has no bull"
  "cow CA:a\n# bull US:a"         => "the plan has no bull"
  "bull US:a"                     => "the plan has no cow"
  "bull"                          => "line 1 of the plan: expected bull ID or cow ID"
  "US:a"                          => "line 1 of the plan: expected bull ID or cow ID"
  "Bull US:a"                     => "line 1 of the plan: expected bull ID or cow ID"
  "\r\nbull US:a US:b"            => "line 2 of the plan: expected bull ID or cow ID"
  "cow ?"                         => "line 1 of the plan: ? isn't an id such as CA:Maple"
  "bull US:a\rbull US:a"          => "line 2 of the plan: US:a is listed twice"
  "bull US:a\ncow CA:a\ncow US:a" => "line 3 of the plan: US:a is listed twice"
  "cow CH:ü\ncow CH:u\u{308}"     => "line 2 of the plan: CH:ü is listed twice"
}
