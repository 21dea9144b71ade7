# Ancestry across herd books

How inbred would the calf of a planned mating be, when its ancestors are recorded in several countries? `ancestry` simulates the registries and the network between them. It prints the exact chance that the calf inherits the same ancestral gene twice, the shared ancestors, the unknown parents and, apart from those, the branches that nobody answered for. It can also choose a bull for every cow in a herd.

## Running it
Build it with `stet build -o tmp/ancestry`. In this run, a fifth of the messages are lost, the Dutch registry is down for a second, and the German one never answers:

    $ tmp/ancestry samples/holstein.txt CA:Northstar CA:Clover --loss 20 --crash NL@50ms+1s --silent DE
    Calf of CA:Northstar and CA:Clover, traced to generation 5
    Inbreeding: 9/128 (7.03%), provisional

    Shared ancestors
      US:Chief  5/128  3.91%
      NL:Adema  1/32   3.13%

    Shared only through those
      US:Liberty
      US:Pioneer

    Unknown parents
      CA:Maple    dam unknown
      US:Belle    dam unknown
      NL:Adema    sire and dam unknown
      CA:Willow   sire and dam unknown
      US:Pioneer  sire and dam unknown
      US:Liberty  dam unknown

    Unanswered branches
      DE:Heidi   generation 3  dam of NL:Tjerk
      DE:Kaiser  generation 4  sire of US:Belle

Without `--silent DE`, another shared ancestor turns up, and the result is `5/64 (7.81%), final`.

The file has a line of `ANIMAL SIRE DAM` for each record. An id is `REGISTRY:NAME`, `?` is an unknown parent, and a word that begins with `#` starts a comment. An id with a `#` in it is refused, so a comment needs a space before it. Each registry is given only its own animals' lines.

**A founder needs a line of its own,** such as `US:Pioneer ? ?`. A parent with no record can't be told from a mistyped one, so it's an error. So is an animal that stands in the pedigree as both a sire and a dam. Neither error changes the fraction, but the result isn't final. Nobody is asked about the last generation, so a mistyped id there goes unnoticed.

**An unknown parent must be `?`.** A placeholder such as `US:0` counts as one animal, so all who are given it become relatives.

| Option | Meaning |
|-|-|
| `--depth N` | The last generation to trace, where the sire and dam are the first. The least is 2, and the default is 5. |
| `--tries N` | How often the registrar asks about an animal before giving up. The default is 5. |
| `--loss PERCENT`, `--repeats PERCENT` | How many messages are lost, and how many arrive twice. |
| `--silent US` | A registry that never answers. It can be repeated. |
| `--crash US@150ms`, `--crash US@150ms+2s` | A crash for good, or for a time. It can be repeated. |
| `--seed N` | Decides the delays, losses and repeats. The same seed gives the same run. |
| `--log` | First prints what happened on the network. There, `US:Chief+2` is a question about two generations of his ancestors. |

It exits with 0 for a final result, 1 for an error in the records, 2 for bad input or lost output, and 3 for a provisional result with no errors.

**Correct a loop before you rely on the figure.** If an animal is its own ancestor, one link of that loop is left out on every line. Until it's corrected, the fraction can depend on which mate is named first, a shared ancestor can be hidden, and a provisional fraction can be above the complete one. The wrong record may be any link of the loop, and not the one where the branch ends.

## Choosing a bull for every cow
`--plan FILE` takes the place of the sire and the dam, and a second `--plan` is refused. The file has a line of `bull ID` or `cow ID` for each animal, with comments as in the books, and every bull is tried with every cow. `--limit PERCENT` is the most inbreeding to allow, from 0 to 100 with up to four decimals. The default is 6.25. The other options work as above.

    $ tmp/ancestry samples/holstein.txt --plan samples/plan.txt --depth 2 --silent NL
    Mating plan to generation 2, with a limit of 6.25%

    Choices
      CA:Clover  CA:Northstar  settled
      CA:Daisy   CA:Northstar  waiting on NL

    Matings
      CA:Clover  CA:Northstar  0    0.00%   within     final
      CA:Clover  US:Ranger     0    0.00%   within     final
      CA:Clover  NL:Tjerk      1/4  25.00%  over       provisional
      CA:Daisy   NL:Tjerk      0    0.00%   undecided  provisional
      CA:Daisy   CA:Northstar  0    0.00%   within     final
      CA:Daisy   US:Ranger     1/8  12.50%  over       final

    Unanswered branches
      NL:Tjerk  generation 1  sire of the calf, sire of CA:Clover

Each mating has its own pedigree, fraction, errors and verdict. Its standing is the first of these that fits.

| Standing | Meaning |
|-|-|
| `faulty` | It has errors. |
| `over` | Its exact fraction is above the limit. |
| `thin` | Its own report would list the bull, his sire or his dam under Unknown parents. |
| `undecided` | It's provisional. |
| `within` | The bull can be used. |

A cow's bulls go from the lowest fraction up, with ties in the plan's order. She gets the first that's `within`, or `none`. That choice is `settled` unless an `undecided` mating comes before it, or anywhere for `none`. Then it names the registries that those matings are waiting on.

**Each mating is judged alone.** So a cow who's listed as a bull can be chosen where that mating's pedigree doesn't show her as a dam.

Errors, Unknown parents and Unanswered branches gather the matings' own rows. Each animal gets only its first row of each kind, though every differently worded loop is kept. Unknown parents takes only generations 1 and 2. To see all of one mating's rows, run it alone.

It exits with 1 if any mating has errors, else 3 if any is provisional, else 0, even if a cow has no bull.

These are the times for 200 cows and 20 bulls, on one core.

| Books | Depth | Time | Memory |
|-|-|-|-|
| A million records | 8 | 2 s | 550 MB |
| A closed herd of 8,002 records | 12 | 6 s | 10 MB |
| The same | 15 | 12 s | 12 MB |
| The same, to its founders | 25 | 12 s | 12 MB |

A mating is worked out about ten times more slowly if its pedigree has a line of over 62 links above a mate, or if its shared ancestors' own pedigrees come to over four million animals in all.

### How many cows a bull may have
A bull's line may end with the most cows that he may have, from 0 to 1000000, as in `bull US:Ranger 3`. Cows choose in the plan's order, and pass over the bulls that the cows above have filled. A section Bulls says how many each was given. The rest of the report and the exit code are as without numbers.

    $ tmp/ancestry samples/holstein.txt --plan samples/numbers.txt --depth 2 --silent NL
    Mating plan to generation 2, with a limit of 6.25%

    Choices
      CA:Daisy   CA:Northstar  waiting on NL
      CA:Clover  US:Ranger     waiting on NL

    Bulls
      CA:Northstar  1 of 1
      US:Ranger     1 of 3
    ...

**A cow also waits if a cow above her could change her bull.** None of Clover's matings is undecided. But if the Dutch reply gives Daisy another bull, Clover gets Northstar. Such a cow names just the registries of the `undecided` matings that could change her bull, each of which may go either way.

**A cow who waits for her own rows names only their registries.** Once they've replied, she may still have to wait for a cow above.

**A large plan errs toward waiting.** Each way that the cows above could have shared out the numbered bulls is tried with each row that the next cow could get. The limit is 1,000 of those for one cow. From the first cow who has more, a cow may name a registry that can't change her bull, or wait needlessly.

In a plan of any size, a cow with no `undecided` mating is `settled` in this case. Say k cows above her have such a mating. With those left out, she'd get no bull, or one with no number, or one with more than k places left.

## The rules that the nodes follow
- **A registry** (src/registry.stet) traces a question back through its own book, sends the registrar that fragment, and refers imported parents to their registries. It combines a question with an earlier one about the same ancestor in the same round, unless the new one goes deeper. A crash loses its memory of questions, but not its book.
- **The registrar** (src/registrar.stet) gathers fragments. After a quiet second it pieces them together, and starts a new round for the animals that are still unanswered. A whole plan is one inquiry, with all its animals as generation 1.

src/simulation.stet runs them on src/network.stet. Then src/family.stet ends any loops, and src/inbreeding.stet works out Wright's coefficient. For a plan, src/trial.stet does that for each mating, by the quicker arithmetic of src/whole_numbers.stet. Then src/choice.stet picks a cow's bull, and src/allotment.stet takes the cows in order. src/knock_on.stet finds those who wait for a cow above, with src/outlook.stet for the ways, src/margin.stet for the cows with places to spare, and src/influence.stet for the registries.

The coefficient's time grows at least as the square of the number of shared ancestors in a closely bred herd. A pedigree of about 4,000 took a third of a second, one of 15,000 took ten seconds, and one of 33,000, over 40 generations, took two minutes. Retries cost more in a large pedigree too: each round pieces all of it together again, and a registry remembers every round's questions. With `--loss 99`, one book of 64,000 animals took about 1 GB.

## What's proved
These hold for any books, depth and seed, in every run that doesn't panic or run out of memory. "Below the depth" means in any generation but the last.

The proofs begin once the files and options have been read, and end before the report is worded and laid out. So reading a record, the limit or a bull's number is only tested, and so is printing a fraction or a verdict.

**A whole inquiry** (`run` in src/simulation.stet), whatever is lost, repeated, delayed or crashes:
- Each gathered answer is what the books say. The pedigree has just the ancestors that those answers lead to within the depth, each once, in its nearest generation. Below the depth, one is marked unanswered exactly when there's no answer about it.
- Nothing is answered for a registry that's silent or has no book. So each of its animals below the depth is unanswered, and makes the result provisional.
- If no ancestor is unanswered, the pedigree is exactly that of the combined books, so the fraction is too.
- If nothing is lost, no registry goes down, and every registry that's named has a book, the first round brings every reply. So referrals reach each ancestor, and combining questions never cuts a line short.
- It leaves an ancestor unanswered only after at least as many rounds as `--tries`.
- The inquiry ends, and so does working out the report. That doesn't say how soon.
- It keeps no log without `--log`.
- If the combined pedigree has no loop, a provisional fraction is never above the final one (src/provisional.stet).
- A silence never makes an error. An animal that's reported for having no record, or for being a sire and a dam, has that error in the combined pedigree too. A reported loop is a loop there, though it may be ended at another link.

**Each node, at each step:**
- A registry answers only for its own animals, and says just what its book says. It answers a question about one of them, unless it remembers one at least as deep, and then it sends nothing. It remembers a question only once it has answered it, and has traced or referred each parent for all the generations that are left.
- The registrar stores the answers in its own inquiry's fragments, and no others. A timeout changes no answer. Each round asks about just the unanswered ancestors that have a try left.

**The arithmetic** (`calculate` in src/inbreeding.stet), against the textbook's recursions in src/genetics.stet:
- The fraction is exactly the kinship of the sire and the dam, once loops have been ended.
- The shared ancestors are just the animals on both sides. Each one's share is the chance that the two lines first meet in it, times its kinship with itself.
- A plan's quicker arithmetic (src/whole_numbers.stet) gives the same fraction.
- Fractions are in lowest terms, and the number behind a percentage is rounded to the nearest hundredth.

**Loops** (src/family.stet and src/findings.stet):
- No animal is its own ancestor in the family that the fraction is worked out from.
- No link in that family is made up, and one is left out exactly when there's an error for it. That each reported loop is real, and that the family has every ancestor, is checked on every run.

**Missing records and sexes** (src/findings.stet, src/links.stet and src/places.stet):
- An animal in the pedigree has an error for a missing record exactly when it stands below the depth and its registry answered that it has none.
- An animal has an error for its sex exactly when the planned mates and the pedigree's answered records make it both a sire and a dam.
- Places are found for each animal that has one of those errors or is unanswered, and are just those that the mates and those records give it.

**The command** (src/main.stet):
- The mates or the plan's animals, `--depth`, `--tries`, `--loss`, `--repeats`, `--seed`, `--log` and every `--silent` and `--crash` are passed to the simulation.

**A single mating's report:**
- The report and the exit code are those of the pedigree that was gathered.
- The verdict is provisional exactly when an ancestor is unanswered. It has errors, and its exit code is 1, exactly when an error was found. The code is 0 exactly when there's neither.
- When the code is 0, both mates' records have arrived, the books have a record of every ancestor below the depth, and no animal in the pedigree is both a sire and a dam.
- There's a row for each error, for each unanswered ancestor, and for each animal whose registry said that it has an unknown parent or no record. The row for a missing record or for both sexes begins with that animal's id. A silence never makes a row of unknown parents.

**A plan** (src/trial.stet, src/choice.stet, src/allotment.stet and src/late_replies.stet):
- It's one inquiry, and every bull is tried with every cow. Each mating's fraction, errors and verdict are those that it would get alone from the same answers, and its standing is the first that fits.
- The inquiry overlooks no mating: any animal that's unanswered in one is an animal that the inquiry gave up on.
- A cow is never given a bull whose mating with her is over the limit, provisional, faulty or thin.
- No bull is given more cows than his number.
- A cow passes over the bulls that the cows above her have filled, and gets the bull of the first `within` row that's left, or `none`. If `undecided` rows are left before it (anywhere, for `none`), she waits on just their registries. The rows' order is checked on every run.
- In a plan with no numbers, she passes over no bull and waits for nothing else.
- Whatever is lost or crashes, a `settled` choice is the one that the combined books give, even with numbers or loops. It isn't proved that a cow who waits for the cows above her needs to, or that she names the right registries.
- No late reply changes whether a mating is `within`, unless it was `undecided`. That holds with loops too.
- Each cow has a row under Choices with her bull, and it says `settled` exactly when she waits on nobody. Each bull with a number has a row under Bulls, with his count of cows.
- The exit code is 1 if any mating's is, else 3 if any mating's is, else 0.

## What's checked on every run
The graph library's searches and the sorting of fractions aren't proved, so the program checks their answers, and would panic before it printed a wrong one.
- The order of descent has each ancestor once.
- Each reported loop follows recorded links all the way round, through the link that's left out.
- A cow's bulls go from the lowest exact fraction up, with ties in the plan's order.

Nor is the search for just the registries that could change a cow's bull. So it's checked never to leave her `settled` where the proved search has her wait.

Overflow, indexes and lookups are checked too, where the compiler hasn't ruled them out.

## What's only tested
- That none of those checks fails, so that there's always a report. The tests use generated books and networks, a very wide and a very deep herd, one with 65,536 loops, and one with 131,072 other errors. The last two have a time limit.
- Which link of a loop is the one that's left out. The printed errors are compared with a plain depth-first walk.
- That no error is listed twice, and the order of the errors and of each animal's places. They're compared with a plain model.
- That retries make up for losses and for crashes that end, and that three inquiries at once don't disturb each other.
- That the simulation loses, repeats, crashes and retries as its options ask.
- Reading the options and the files, apart from proofs that no record goes in another registry's book and that a plan has a bull and a cow, and no bull twice. That includes which spellings of an id or a registry's code are the same, and refusing a `#` in an id or a second `--plan`.
- Wording and laying out the report and the log, and the shared ancestors' rows and their order. The printed fraction and lists are compared with plain models, on generated herds.
- The rest of a plan's report: the rows of Matings, the wording after `waiting on`, and which rows are gathered. They're compared with what each mating's own report comes to. Plans of 4,000 matings have time limits, on a million records and traced to the founders.
- That in a small plan, a cow waits for the cows above her only if they could change her bull, and that she then names just the registries that could. Both are compared with trying every outcome of the undecided matings.
- That past the limit of 1,000, she still names at least those registries, and that a cow with more than k places left is `settled`.
- That numbers change nothing but Choices and Bulls.
