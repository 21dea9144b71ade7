# Ancestry across herd books

`ancestry` tells a cattle registrar how inbred the calf of a planned mating would be, when its ancestors are recorded in several countries. It simulates the breed registries and the network between them, and prints the exact chance that the calf inherits the same ancestral gene twice. It keeps the parents that a registry doesn't know apart from the questions that nobody answered. Given a plan, it also chooses a bull for every cow in a herd.

Build it with `stet build -o tmp/ancestry`, and run the examples from this folder.

## A single mating
The herd books are one file, with a line of `ANIMAL SIRE DAM` for each record, such as `CA:Maple NL:Adema ?`. An id is `REGISTRY:NAME`, and `?` is an unknown parent. A word that begins with `#` starts a comment, and an id with a `#` in it is refused.

Name the books, the sire and the dam. In this run, a fifth of the messages are lost, the Dutch registry is down for a second, and the German one never answers.

    $ tmp/ancestry samples/holstein.txt CA:Northstar CA:Clover --loss 20 --crash NL@50ms+1s --silent DE
    Calf of CA:Northstar and CA:Clover, traced to generation 5
    Inbreeding: 9/128 (7.03%), provisional

    Shared ancestors
      US:Chief  5/128  3.91%
      NL:Adema  1/32   3.13%

    Shared only through those
      US:Liberty
      US:Pioneer

    Unknown parents
      CA:Maple    dam unknown
      US:Belle    dam unknown
      NL:Adema    sire and dam unknown
      CA:Willow   sire and dam unknown
      US:Pioneer  sire and dam unknown
      US:Liberty  dam unknown

    Unanswered branches
      DE:Heidi   generation 3  dam of NL:Tjerk
      DE:Kaiser  generation 4  sire of US:Belle

The result is provisional because two branches are unanswered. Without `--silent DE`, another shared ancestor turns up, and the result is `5/64 (7.81%), final`.

| Option | Meaning |
|-|-|
| `--depth N` | The last generation to trace, where the sire and dam are the first. The least is 2, and the default is 5. |
| `--tries N` | How often the registrar asks about an animal before giving up. The default is 5. |
| `--loss PERCENT`, `--repeats PERCENT` | How many messages are lost, and how many arrive twice. |
| `--silent US` | A registry that never answers. It can be repeated. |
| `--crash US@150ms`, `--crash US@150ms+2s` | A crash for good, or for a time. It can be repeated. |
| `--seed N` | Decides the delays, losses and repeats. The same seed gives the same run. |
| `--log` | First prints what happened on the network. There, `US:Chief+2` is a question about two generations of his ancestors. |

The command exits with 0 for a final result, 1 for an error in the records, 2 for bad input or lost output, and 3 for a provisional result with no errors.

### Warnings about the books
- **A founder needs a line of its own,** such as `US:Pioneer ? ?`. A parent with no record can't be told from a mistyped one, so it's an error. So is an animal that stands as both a sire and a dam. Neither error changes the fraction, but the result isn't final.
- **A mistyped id in the last generation goes unnoticed,** because nobody is asked about that generation.
- **An unknown parent must be `?`.** A placeholder such as `US:0` counts as one animal, so all who are given it become relatives.
- **Correct a loop before you rely on the figure.** If an animal is its own ancestor, one link of that loop is left out on every line. Until it's corrected, the fraction can depend on which mate is named first, a shared ancestor can be hidden, and a provisional fraction can be above the complete one. The wrong record may be any link of the loop, and not the one where the branch ends.

## A plan for a herd
A plan is a file with a line of `bull ID` or `cow ID` for each animal, and comments as in the books. Give one `--plan FILE` instead of the sire and the dam, and every bull is tried with every cow. A second `--plan` is refused. `--limit PERCENT` is the most inbreeding to allow, from 0 to 100 with up to four decimals, and its default is 6.25. The other options work as above.

    $ tmp/ancestry samples/holstein.txt --plan samples/plan.txt --depth 2 --silent NL
    Mating plan to generation 2, with a limit of 6.25%

    Choices
      CA:Clover  CA:Northstar  settled
      CA:Daisy   CA:Northstar  waiting on NL

    Matings
      CA:Clover  CA:Northstar  0    0.00%   within     final
      CA:Clover  US:Ranger     0    0.00%   within     final
      CA:Clover  NL:Tjerk      1/4  25.00%  over       provisional
      CA:Daisy   NL:Tjerk      0    0.00%   undecided  provisional
      CA:Daisy   CA:Northstar  0    0.00%   within     final
      CA:Daisy   US:Ranger     1/8  12.50%  over       final

    Unanswered branches
      NL:Tjerk  generation 1  sire of the calf, sire of CA:Clover

Each mating has its own pedigree, fraction, errors and verdict. Its standing is the first of these that fits.

| Standing | Meaning |
|-|-|
| `faulty` | It has errors. |
| `over` | Its exact fraction is above the limit. |
| `thin` | Its own report would list the bull, his sire or his dam under Unknown parents. |
| `undecided` | It's provisional. |
| `within` | The bull can be used. |

A cow's bulls go from the lowest fraction up, with ties in the plan's order. She gets the first that's `within`, or `none`. That choice is `settled` unless an `undecided` mating comes before it (or anywhere, if she gets `none`). In that case she waits on the registries that those matings need.

The report ends with the matings' errors, their unknown parents in generations 1 and 2, and their unanswered branches. To see all of one mating's rows, run it alone. A plan exits with 1 if any mating has errors, else with 3 if any is provisional, and otherwise with 0, even if a cow has no bull.

### How many cows a bull may have
A bull's line may end with the most cows that he may have, from 0 to 1000000, as in `bull US:Ranger 3`. Cows choose in the plan's order, and pass over a bull who has no vacancy left. Numbers change only Choices and the added section Bulls.

    $ tmp/ancestry samples/holstein.txt --plan samples/numbers.txt --depth 2 --silent NL | head -n 9
    Mating plan to generation 2, with a limit of 6.25%

    Choices
      CA:Daisy   CA:Northstar  waiting on NL
      CA:Clover  US:Ranger     waiting on NL

    Bulls
      CA:Northstar  1 of 1
      US:Ranger     1 of 3

A cow also waits if a cow above her could change her bull. None of Clover's matings is undecided, but if the Dutch reply gives Daisy another bull, Clover gets Northstar. Such a cow names just the registries of the `undecided` matings that could change her bull, each of which may go either way.

### Warnings about plans
- **Each mating is judged alone.** So a cow who's listed as a bull can be chosen where that mating's pedigree doesn't show her as a dam.
- **A cow who waits for her own rows names only their registries.** Once they've replied, she may still have to wait for a cow above.
- **Any waiting cow may wait again once the registries that she names have replied.** A reply can lead to another silent registry, or reorder a cow's rows, and the naming foresees neither.
- **A large plan errs toward waiting.** Each way that the cows above could have shared out the numbered bulls is tried with each row that the next cow could get. The limit is 1,000 of those for one cow. From the first cow who has more, a cow may name a registry that can't change her bull, or wait needlessly.

Even a large plan settles a cow who has no `undecided` mating, if the cows above who do have one are too few to matter. That's so when, with those cows left out, she'd get no bull, a bull with no number, or a bull with more vacancies than there are such cows.

## Time and memory
These are the times for 200 cows and 20 bulls, on one core.

| Books | Depth | Time | Memory |
|-|-|-|-|
| A million records | 8 | 2 s | 550 MB |
| A closed herd of 8,002 records | 12 | 6 s | 10 MB |
| The same | 15 | 12 s | 12 MB |
| The same, to its founders | 25 | 12 s | 12 MB |

A plan's mating is worked out about ten times more slowly if its pedigree has a line of over 62 links above a mate, or if its shared ancestors' own pedigrees come to over four million animals in all.

A single mating's time grows at least as the square of the number of shared ancestors in a closely bred herd. A pedigree of about 4,000 took a third of a second, one of 15,000 took ten seconds, and one of 33,000, over 40 generations, took two minutes. Retries cost more in a large pedigree too. With `--loss 99`, one book of 64,000 animals took about 1 GB.

## What's proved
These promises hold for any books, depth and seed, whatever is lost, repeated, delayed or crashes, in every run that doesn't panic or run out of memory. The proofs begin once the files and options have been read, and end before the report is worded and laid out.

**For any mating:**
- With all replies in, the fraction is exactly that of one combined pedigree cut at the same depth.
- The fraction, the shared ancestors and their shares are those of the textbook's formulas, once loops have been ended.
- A registry answers only for its own animals, and every gathered answer is what its book says.
- If no message is lost and no registry is down or without a book, the first round brings every reply. So combining questions never cuts a line short.
- A result is provisional exactly when an ancestor is unanswered. Each such ancestor is listed, and a silence never makes an unknown parent or an error.
- If the combined pedigree has no loop, a provisional fraction is never above the final one.
- There's an error for each link that's left out to end a loop, each animal before the last generation whose registry says that it has no record, and each animal that stands in the pedigree as both a sire and a dam. There are no other errors.
- The exit code is 0 exactly when there's no error and no unanswered ancestor.
- The inquiry runs with the options that you gave, and it ends, though the proof doesn't say how soon.

**For a plan:**
- Each mating gets the fraction, errors and verdict that it would get alone from the same answers.
- Each cow gets her first `within` bull who has a vacancy, if there is one. She's never given a bull whose mating with her is over the limit, provisional, faulty or thin.
- No bull is given more cows than his number.
- A `settled` choice is the one that you'd get with all replies in.
- No late reply changes whether a mating is `within`, unless it was `undecided`.
- The exit code follows from the matings' own, as described above.

## What's checked on every run
Some searches and sorts aren't proved, so the program checks their answers, and would panic before it printed a wrong one. It checks that the fraction takes in each ancestor once, that each reported loop is real, that a cow's bulls are in order, and that naming a cow's registries never changes whether she waits. Overflow, indexes and lookups are checked too, where the compiler hasn't ruled them out.

## What's only tested
These rest on examples, and on generated herds that are compared with slow, plain models.
- None of those checks fails, so there's always a report. Very large pedigrees and plans finish within time limits.
- The files and options are read as described, and bad input is refused.
- The report and the log are worded and ordered correctly, and a plan gathers the right rows from its matings.
- A loop is ended at the link that NOTES.md describes, and no error is listed twice.
- The simulation loses, repeats, crashes and retries as its options ask. Retries make up for losses and for crashes that end, and several inquiries at once don't disturb each other.
- A cow waits for the cows above only if they could change her bull, and names just the registries that could. Past the limit of 1,000, she names at least those, and is still settled if those cows are too few to matter.
- Numbers change nothing but Choices and Bulls.

## Finding your way in the code
NOTES.md has the rules that must always hold, and the finer ones that this page leaves out. A change has to pass `stet prove --thorough` and `stet test --thorough --scripts`, which also runs the examples above.

| Job | Modules in src/ |
|-|-|
| Reading the input | `main`, `input`, `books` and `plan` |
| Running the inquiry | `registry` answers and refers onward, `registrar` gathers and retries, and `simulation` runs them on `network`. |
| Studying a pedigree | `pedigree` pieces it together, `findings` collects what `family`, `record_errors` and `places` find, and `inbreeding` does the arithmetic. |
| Choosing bulls | `trial` tries one mating, `choice` chooses for one cow, `allotment` takes the cows in order, and `knock_on` finds who waits for a cow above. A bull's number is his quota, and `vacancies` counts what's left of it. |
| Reporting | `report`, `plan_report`, `plan_remarks` and `journal` |
| Stating and proving rules | `genetics`, `courses`, `provisional`, `late_replies`, the `_rules` files and proofs/ |
| Testing the whole command | main.tests and end_to_end/, where the two `_model` files hold the models |
