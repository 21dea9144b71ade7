// Which words are ids, and which ids are the same animal's.
import random
import server/scenarios { run_command, write_file }
import ../herds { random_herd }
import ../main { headline, is_refused, with_herd, with_plan }

test "two unknown sires from one country aren't taken for a shared ancestor" with scenarios {
  with_herd("CA:bull US:? ?\nCA:cow US:? ?\nUS:chief ? ?", () => {
    expect is_refused("herd CA:bull CA:cow", "line 1: US:? isn't an id")
  })
}

test "a comment that touches an id is refused, and doesn't make another animal" with scenarios {
  with_plan("US:D ? ?\nCA:B ? US:D\nCA:C ? US:D\n", "bull CA:B\ncow CA:C#heifer\n", () => {
    write_file("touching", "US:D ? ?\nCA:B ? US:D\nCA:C ? US:D#imported\n")
    expect is_refused("touching CA:B CA:C --depth 2", "line 3: US:D#imported isn't an id")
    expect is_refused("herd --plan plan --depth 2", "line 2 of the plan: CA:C#heifer isn't an id")
    expect is_refused("herd C#A:B CA:C --depth 2", "SIRE must be REGISTRY:NAME")
    expect is_refused("herd CA:B #CA:C --depth 2", "DAM must be REGISTRY:NAME")
  })
}

test "a word that begins with # starts a comment, whatever follows" with scenarios {
  with_herd("US:D ? ?\nCA:B ? US:D\nCA:C ? US:D #imported as US:D#7\n", () => {
    ran = run_command("herd CA:B CA:C --depth 2")
    expect ran.exit_code == 0
    expect ran.stdout == """
      Calf of CA:B and CA:C, traced to generation 2
      Inbreeding: 1/8 (12.50%), final

      Shared ancestors
        US:D  1/8  12.50%

      Unknown parents
        CA:B  sire unknown
        CA:C  sire unknown

      """
  })
}

test "a byte-order mark where two files were joined loses no record" with scenarios {
  second_file = "\u{feff}US:a US:chief ?\nUS:b US:chief ?\nUS:chief ? ?"
  with_herd("CA:bull US:a ?\nCA:cow US:b ?\n{second_file}", () => {
    expect headline("herd CA:bull CA:cow") == (0, "Inbreeding: 1/32 (3.13%), final")
  })
}

test "half sibs are related, however their dam's name was encoded" with scenarios {
  dam = each("CH:Blu\u{308}emli", "CH:Blüemli\u{200b}")
  with_herd("CA:bull ? CH:Blüemli\nCA:cow ? {dam}\nCH:Blüemli ? ?", () => {
    expect headline("herd CA:bull CA:cow") == (0, "Inbreeding: 1/8 (12.50%), final")
  })
}

// Writes each Ü in one of several ways that look the same.
fn encoded_anyhow(text: Str, edit rng: random.Rng) -> Text {
  ways: List<Text> = ["Ü", "U\u{308}", "\u{feff}Ü", "Ü\u{ad}", "U\u{200d}\u{308}"]
  var encoded = ""
  for c in text.chars {
    if c == 'Ü' { encoded.add(ways[rng.below(ways.size)]) } else { encoded.push_char(c) }
  }

  encoded
}

test "books and options that look the same give the same report" (seed: u32) with scenarios {
  text = random_herd(seed, 14).replace("US", "ÜS").replace(":", ":Ü")
  var rng = random.stream(seed, 1)
  with_herd(text, () => {
    for fault in ["--seed 1", "--silent ÜS", "--crash ÜS@90ms"] {
      arguments = "CA:Übull CA:Ücow --log {fault}"
      expected = run_command("herd {arguments}")
      write_file("twin", encoded_anyhow(text, edit rng))
      expect expected.stderr.is_empty()
      expect run_command("twin {encoded_anyhow(arguments, edit rng)}") == expected
    }
  })
}

test "a plan finds its animals, however either file was encoded" with scenarios {
  text = "\u{feff}# Swiss book\rCH:Müni CH:Sepp CH:Blüemli\r\u{feff}CA:Cow ? CH:Blu\u{308}emli\u{200b}\r\n"
  with_plan(text, "\u{feff}bull CH:Mu\u{308}ni 1 # last straw\rcow CA:Cow\r\n", () => {
    ran = run_command("herd --plan plan --depth 2 --limit 12.5")
    expect ran.exit_code == 0
    expect ran.stdout == """
      Mating plan to generation 2, with a limit of 12.5%

      Choices
        CA:Cow  CH:Müni  settled

      Bulls
        CH:Müni  1 of 1

      Matings
        CA:Cow  CH:Müni  1/8  12.50%  within  final

      Unknown parents
        CA:Cow  sire unknown

      """
  })
}
