# Notes

## Rules that must always hold
1. With all replies in, I get exactly the fraction that one combined pedigree gives at the same depth, however messages were delayed, repeated or lost on the way.
2. A silence is never shown as an unknown parent, and never makes an error. The unanswered branch is listed, my result is marked provisional, and each error rests only on the mates that I named and on answers that arrived.
3. A registry answers only for its own animals, and says just what its book says.
4. Questions that reach the same ancestor are combined, and that never costs me a generation that I asked for.
5. An animal that appears as its own ancestor is reported as an error, that branch ends, and the rest still counts.
6. I always get a report, whatever is lost or crashes.
7. If the books have no loop, a provisional fraction is never above the final one.
8. A result is never final if a registry has no record of an animal that it answered for in my pedigree, or if one animal stands there as both a sire and a dam. Each such animal is named under Errors.
9. Each mating of a plan gets just what it would get alone from the same answers. Another animal in the plan never deepens its pedigree, cuts it short, or lends it an error or a silence.
10. A `settled` choice is the one that I'd get with all replies in, whatever is lost or crashes. A late reply never changes whether a mating is `within`, unless it was `undecided`.
11. I'm never given a bull whose mating with that cow is over the limit, provisional, faulty or thin.
12. No bull is given more cows than his number.

## Other rules that a user would notice

### Input
- Case and accents count in an id, so `us:Chief` and `US:Chief` are different animals. Invisible characters don't count, and nor does the way that an accent is encoded.
- Each half of an id needs a letter or a digit, so `US:?` and `US:-` are refused. So is an id with a space, a control character or a mark of text direction.
- A line ends with LF, CR LF or CR, and may begin with a byte-order mark, so books from different systems can be joined.
- An animal is refused if it's recorded twice, mated with itself, or listed twice in a plan, even once as a bull and once as a cow.
- A registry that's named in an id, but has no line of its own in the file, is silent. Naming it in `--silent` or `--crash` is refused, as a likely typing mistake.
- A plan's `bull` and `cow` are in lower case, and a bull's number may have any number of leading zeros.
- A limit has a digit on each side of its point, if it has one. So `.5` and `5.` are refused, as are a sign and a `%`. Leading and trailing zeros are allowed, and the report repeats them.

### The pedigree and its errors
- The depth cuts by each animal's nearest generation. If that's below the depth, its parents count on every line through it, even a longer one. So a chart that cuts each line separately can give a smaller fraction.
- An animal in the last generation is never unanswered or without a record, and its parents are never unknown. So a loop is seen only if all its animals stand below the depth. At `--depth 2`, a bull's parent makes him `thin` only if that parent is the cow.
- An ancestor that's unanswered or has no record still counts where the two sides meet in it, as an animal whose parents are unknown.
- To end a loop, the pedigree is cut at the depth, and then followed from the calf, sires before dams. A link that leads back to an animal on the line being followed is the one that's left out.
- An animal with no record is one error, and keeps its row under Unknown parents.
- An animal that's both a sire and a dam is one error, even if it's unanswered, unrecorded or in the last generation. Being the calf's parent counts, and so does a link that's left out to end a loop. Records outside this pedigree and its depth don't.
- Those two errors end no branch and change no share. Each gives all of the animal's places, as under Unanswered branches.
- Errors lists loops, then animals with no record, then animals of both sexes. The last two kinds are each in the order of Unknown parents. One animal can have errors of several kinds.

### The network
- A message takes 10 to 100 ms of simulated time. One that reaches a registry while it's down is lost, and one that it sent before it crashed still arrives.
- A registry combines a question with an earlier one about the same ancestor in the same round, unless the new one goes deeper. A crash loses its memory of questions, but not its book.
- The registrar never crashes, and starts a new round after a second with no fragment.
- A fragment counts only once other answers link it to the calf.
- A whole plan is one inquiry. Its first round asks about the bulls and then the cows, each in the plan's order. So a plan of one bull and one cow has the log of that single mating.
- A later round asks once about each animal that any mating lacks, for as many generations as any of them needs. That uses one of the animal's tries.

### A plan's report
- A cow's unknown parents are listed, but make no mating `thin` unless she's the bull's parent.
- Errors, Unknown parents and Unanswered branches give each animal one row of each kind, though every differently worded loop is kept. A row is worded as in the first mating that has it, so it gives only that mating's generation and places, and "the calf" is that mating's.
- The registries after `waiting on` are sorted by their characters' codes, so capitals come first.
- A cow who's waiting counts toward the number of the bull that she has for now.
- An `undecided` mating could change a cow's bull if two outcomes that differ in that mating alone give her different bulls. It may be one of her own, which she reaches only if a cow above fills a bull or leaves him a vacancy.
