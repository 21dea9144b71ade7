# Reviews

## 2027-01-08, at cee861e
Two bugs: a deep plan is slow, and a wait can name a registry that has no bearing on it. I found no wrong fraction, bull, `settled` or exit code, and no panic.

### What I tried
- 6,000 random plans against a separate model, with numbers, ties, loops, missing records, losses, repeats, silences and crashes. Fractions, standings, choices, Bulls, exit codes and the animals under Unknown parents and Unanswered branches all agreed. Each `settled` choice was the one with all replies in.
- The edges of a bull's number, `--limit`, `--depth`, `--seed` and `--crash`, and odd digits, spaces and comments in a plan.
- Books given twice over, cut short or through a link, a plan from a pipe, the report piped back in, and a full disk.
- 200 cows and 20 numbered bulls on a million records at depth 8, also with half the messages lost (under 6 s). 501 cows and 995 numbered bulls at depth 3 took 24 s.

### Bugs, worst first
**1. A plan that's traced to the founders takes minutes, on just 8,002 records.** With `closed_herd` from test/large.sh, this is its plan of 200 cows and 20 bulls, but deeper:

    closed_herd 20 400 > close
    awk 'BEGIN { for (n = 0; n < 400; n++) if (n % 2 || n < 40) print n % 2 ? "cow" : "bull", "R" (n % 5) ":0-" n }' > plan
    tmp/main close --plan plan --depth 25

- Right: the same report in seconds. A small breed's registrar could well want the whole pedigree, and a plain Python table of every pair's kinship gave the same 4,000 exact fractions in 9 s. The ticket on plans gives a time only for depth 8, which is met.
- Seen: 135 s. Depth 15 took 122 s, depth 12 took 31 s, and depth 8 took 1 s. README.md warns of minutes only for a pedigree with tens of thousands of shared ancestors.

**2. A cow is shown as waiting on a registry that can't change her bull.** This is minor, but sends the registrar after the wrong registry. Run with `--depth 3 --silent DE --silent NL`. The books are:

    CA:Ace CA:S CA:D
    CA:S CA:a CA:b
    CA:D CA:c CA:d
    CA:Bob NL:S NL:D
    NL:S NL:a NL:b
    NL:D NL:c NL:d
    DE:M ? ?
    CA:One CA:Bob DE:M
    CA:Two CA:Bob DE:M
    CA:Three ? ?
    CA:Four CA:Bob ?

And the plan is:

    bull CA:Ace 2
    bull CA:Bob
    cow CA:One
    cow CA:Two
    cow CA:Three
    cow CA:Four

- Right: `CA:Four  CA:Ace  waiting on DE`, since NOTES.md has her wait on "the registries behind that doubt". Bob is her sire, so she gets Ace or nobody. Three takes Ace whenever he has room, so Four gets him just if neither One nor Two does, and only DE decides that. NL only decides whether Three falls back on Bob. This holds with each undecided mating free to go either way, and is far below 1,000 ways.
- Seen: `CA:Four  CA:Ace  waiting on DE, NL`.

### For the owner to decide
Each of these follows NOTES.md or a ticket, but could hurt a user.
1. **Three unanswered cows can hold up nearly a whole herd.** List 20 unrelated bulls with 10 cows each, then three cows of a silent registry, then 197 unrelated cows, at `--depth 2`. Of the 197, only 57 could get another bull, but 185 are shown as waiting. The 18th cow waits, though she gets the second bull whatever comes. With two unanswered cows it's exact, at 38. So the cap of 1,000 ways in NOTES.md is reached at the ticket's own size. The ticket's words would call all 197 `settled`, wrongly for the 57. Is this much waiting acceptable?
2. **A cow can still wait once every registry in her row has replied.** Take the books `CA:Ace CA:s CA:d`, `DE:One ? ?` and `NL:Two ? ?`, and the plan `bull CA:Ace 1`, `cow DE:One`, `cow NL:Two`, at `--depth 2`. With DE and NL silent, Two is `waiting on NL`. Once NL answers, she's `waiting on DE`. Should her row name both from the start?
3. **A cow that's listed as a bull can be recommended by the report that shows her to be a dam.** On samples/holstein.txt at `--depth 2`, the plan `bull CA:Daisy`, `cow CA:Clover`, `cow CA:Maple` gives `CA:Maple  CA:Daisy  settled`, beside the error that Daisy is both a sire and a dam. It does exit with 1. Rule 10 asks for this. Should a bull's sex be an exception?
4. **A placeholder in the last generation passes for a shared ancestor.** `CA:Bull US:0 ?` and `CA:Cow US:0 ?` at `--depth 2` give `1/8 (12.50%), final`. If a book writes `US:0` or `US:unknown` for an unknown sire, that can rule out a good bull. Should such names be refused?

## 2027-01-08, a second review, at dca1856
I found no new bug. The review above was mostly of plans, so this one is mostly of single matings, the log, text and bad records. The code hasn't changed, so its two bugs still stand.

### What I tried
- 10,000 random single matings, with loops, missing records, mixed sexes, losses, repeats and overlapping crashes, against a separate model that lists Wright's paths. The fraction, each share and percentage, the errors, the other sections' rows and order, and the exit code all agreed. Reversing the books' lines, with CR LF and no `--log`, never changed a report.
- The logs of those runs. Every message that arrived had been sent 10 to 100 ms before, no registry answered while down or for another's animal, and each unanswered animal had had just its tries. Each report followed from the answers that its log shows.
- 300 runs each against the builds from before plans and from before numbers, under faults. A single mating, and a plan with no numbers, kept the same log, report and exit code.
- Control, format and space characters in an id, and 895 letters in two encodings. Latin-1, UTF-16 and empty books, odd line ends, joined books, comments that touch an id, and repeated or malformed options.
- A breed of a million records, with popular sires and overlapping generations. One mating traced to the founders took 1 s, and under 3 s with `--log`, half the messages lost and the rest repeated. At depth 8, waiting out a day's crash took 2 s. At depth 5, 2,000 cows and 100 bulls took under 10 s, also with numbers and faults.
- Two slow cases in that breed. 200 cows and 20 bulls took 37 s at depth 12, so bug 1 above isn't confined to a small herd. With 1% of the parents replaced by random animals, one mating at depth 30 took 29 s, and had 3,107 loops.

### For the owner to decide
None of these breaks a written rule, but each could hurt a user.
1. **One wrong record can give many errors, each ending at a record that's right.** In the books below, only the last line is wrong. Mating `CA:Bull` with `CA:Cow` gives two errors, which end the branches at the true sires of `US:A` and `US:B`. The wrong link is kept, so `US:Young` is listed as the shared ancestor, and `US:Old` isn't. In the large breed, one wrong sire gave 77 errors. Each passed through the wrong link, but none ended there. README.md warns about the figure, but a registrar could take "where the branch ends" for the record to correct. Should the report name the links that its loops have in common?

       CA:Bull US:Old ?
       CA:Cow US:Young ?
       US:Young US:A US:B
       US:A US:Old ?
       US:B US:Old ?
       US:Old US:Young ?

2. **A second `--plan` replaces the first without a word.** `samples/holstein.txt --plan samples/numbers.txt --plan samples/plan.txt --depth 2` exits with 0, and ignores the first file and its bulls' numbers. `--silent` and `--crash` do add up, so someone with a plan for each barn could expect the same. Should a second plan be refused?
3. **A comment with no space before it becomes part of an id.** With `US:D ? ?`, `CA:B ? US:D` and `CA:C ? US:D#imported`, the half sibs `CA:B` and `CA:C` get `0 (0.00%), final` at `--depth 2`. With the space they get 1/8, and at depth 3 it's an error. This is the accepted gap for a mistyped id in the last generation, but this mistake could be caught in the file. Should `#` be refused in an id?
