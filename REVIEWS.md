# Reviews

## 2027-01-08, at cee861e
Two bugs: a deep plan is slow, and a wait can name a registry that has no bearing on it. I found no wrong fraction, bull, `settled` or exit code, and no panic.

### What I tried
- 6,000 random plans against a separate model, with numbers, ties, loops, missing records, losses, repeats, silences and crashes. Fractions, standings, choices, Bulls, exit codes and the animals under Unknown parents and Unanswered branches all agreed. Each `settled` choice was the one with all replies in.
- The edges of a bull's number, `--limit`, `--depth`, `--seed` and `--crash`, and odd digits, spaces and comments in a plan.
- Books given twice over, cut short or through a link, a plan from a pipe, the report piped back in, and a full disk.
- 200 cows and 20 numbered bulls on a million records at depth 8, also with half the messages lost (under 6 s). 501 cows and 995 numbered bulls at depth 3 took 24 s.

### Bugs, worst first
**1. A plan that's traced to the founders takes minutes, on just 8,002 records.** With `closed_herd` from test/large.sh, this is its plan of 200 cows and 20 bulls, but deeper:

    closed_herd 20 400 > close
    awk 'BEGIN { for (n = 0; n < 400; n++) if (n % 2 || n < 40) print n % 2 ? "cow" : "bull", "R" (n % 5) ":0-" n }' > plan
    tmp/main close --plan plan --depth 25

- Right: the same report in seconds. A small breed's registrar could well want the whole pedigree, and a plain Python table of every pair's kinship gave the same 4,000 exact fractions in 9 s. The ticket on plans gives a time only for depth 8, which is met.
- Seen: 135 s. Depth 15 took 122 s, depth 12 took 31 s, and depth 8 took 1 s. README.md warns of minutes only for a pedigree with tens of thousands of shared ancestors.

**2. A cow is shown as waiting on a registry that can't change her bull.** This is minor, but sends the registrar after the wrong registry. Run with `--depth 3 --silent DE --silent NL`. The books are:

    CA:Ace CA:S CA:D
    CA:S CA:a CA:b
    CA:D CA:c CA:d
    CA:Bob NL:S NL:D
    NL:S NL:a NL:b
    NL:D NL:c NL:d
    DE:M ? ?
    CA:One CA:Bob DE:M
    CA:Two CA:Bob DE:M
    CA:Three ? ?
    CA:Four CA:Bob ?

And the plan is:

    bull CA:Ace 2
    bull CA:Bob
    cow CA:One
    cow CA:Two
    cow CA:Three
    cow CA:Four

- Right: `CA:Four  CA:Ace  waiting on DE`, since NOTES.md has her wait on "the registries behind that doubt". Bob is her sire, so she gets Ace or nobody. Three takes Ace whenever he has room, so Four gets him just if neither One nor Two does, and only DE decides that. NL only decides whether Three falls back on Bob. This holds with each undecided mating free to go either way, and is far below 1,000 ways.
- Seen: `CA:Four  CA:Ace  waiting on DE, NL`.

### For the owner to decide
Each of these follows NOTES.md or a ticket, but could hurt a user.
1. **Three unanswered cows can hold up nearly a whole herd.** List 20 unrelated bulls with 10 cows each, then three cows of a silent registry, then 197 unrelated cows, at `--depth 2`. Of the 197, only 57 could get another bull, but 185 are shown as waiting. The 18th cow waits, though she gets the second bull whatever comes. With two unanswered cows it's exact, at 38. So the cap of 1,000 ways in NOTES.md is reached at the ticket's own size. The ticket's words would call all 197 `settled`, wrongly for the 57. Is this much waiting acceptable?
2. **A cow can still wait once every registry in her row has replied.** Take the books `CA:Ace CA:s CA:d`, `DE:One ? ?` and `NL:Two ? ?`, and the plan `bull CA:Ace 1`, `cow DE:One`, `cow NL:Two`, at `--depth 2`. With DE and NL silent, Two is `waiting on NL`. Once NL answers, she's `waiting on DE`. Should her row name both from the start?
3. **A cow that's listed as a bull can be recommended by the report that shows her to be a dam.** On samples/holstein.txt at `--depth 2`, the plan `bull CA:Daisy`, `cow CA:Clover`, `cow CA:Maple` gives `CA:Maple  CA:Daisy  settled`, beside the error that Daisy is both a sire and a dam. It does exit with 1. Rule 10 asks for this. Should a bull's sex be an exception?
4. **A placeholder in the last generation passes for a shared ancestor.** `CA:Bull US:0 ?` and `CA:Cow US:0 ?` at `--depth 2` give `1/8 (12.50%), final`. If a book writes `US:0` or `US:unknown` for an unknown sire, that can rule out a good bull. Should such names be refused?
