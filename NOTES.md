# Notes

## Open questions about the spec
There are none.

## Rules that must always hold
1. With all replies in, I get exactly the fraction that one combined pedigree gives at the same depth, however messages were delayed, repeated or lost on the way.
2. A question that nobody answered is never shown as an unknown parent. It's listed, and my result is marked provisional.
3. A registry answers only for its own animals, and says just what its book says.
4. Questions that reach the same ancestor are combined, and that never costs me a generation that I asked for.
5. An animal that appears as its own ancestor is reported as an error, that branch ends, and the rest still counts.
6. I always get a report, whatever is lost or crashes.
7. If the books have no loop, a provisional fraction is never above the final one.
8. A result is never final if a registry has no record of an animal that it answered for in my pedigree, or if one animal stands there as both a sire and a dam. Each such animal is named under Errors.
9. A silence never makes an error: each error rests only on the mates that I named and on answers that arrived.
10. Each mating of a plan gets just what it would get alone from the same answers. Another animal in the plan never deepens its pedigree, cuts it short, or lends it an error or a silence.
11. A `settled` choice is the one that I'd get with all replies in, whatever is lost or crashes. A late reply never changes whether a mating is `within`, unless it was `undecided`.
12. I'm never given a bull whose mating with that cow is over the limit, provisional, faulty or thin.
13. No bull is given more cows than his number.
14. A plan with no numbers gets just the report that it got before bulls had numbers.

## Other rules that a user would notice
- Case and accents count in an id, so `us:Chief` and `US:Chief` are different animals. Invisible characters don't count, and nor does the way that an accent is encoded. An id with a space, a `#`, a control character or a mark of text direction is refused.
- Each half of an id needs a letter or a digit, so `US:?` and `US:-` are refused. Any other name is one animal's, even `US:unknown` or `US:0`.
- A line ends with LF, CR LF or CR, and may begin with a byte-order mark, so books from different systems can be joined.
- A registry that's named in an id, but has no line of its own in the file, is silent. Naming it in `--silent` or `--crash` is refused, as a likely typing mistake.
- An animal that's recorded twice is refused, and so is mating an animal with itself.
- The depth cuts by each animal's nearest generation, where the sire and dam are generation 1. If that's below the depth, its parents count on every line through it, even a longer one. So a chart that cuts each line separately can give a smaller fraction.
- To end a loop, the pedigree is cut at the depth, and then followed from the calf, sires before dams. A link that leads back to an animal on the line being followed is left out, on every line.
- A depth below 2 is refused as bad input, so the planned mates are always looked up.
- Nobody is asked about the last generation. So a silent registry makes a result provisional only if one of its answers is needed, and a loop is seen only if all its animals stand below the depth.
- Each animal in the pedigree whose registry answers that it has no record is one error, so a founder needs a line of its own. It keeps its row under Unknown parents. One that's unanswered, or in the last generation, never gets this error.
- Each animal that joins the pedigree as both a sire and a dam is one error, even if it's unanswered, unrecorded or in the last generation. Being the calf's parent counts, and so does a link that's left out to end a loop. Records that are unanswered, or outside this pedigree and its depth, don't.
- Those two errors count for the verdict and the exit code as a loop does, but end no branch and change no fraction or share. Each gives all of the animal's places, as under Unanswered branches.
- Errors lists loops, then animals with no record, then animals of both sexes. The last two kinds are each in the order of Unknown parents. One animal can have errors of several kinds.
- An ancestor that's unanswered or has no record still counts where the two sides meet in it, as an animal whose parents are unknown.
- A fragment counts only once other answers link it to the calf.
- A message takes 10 to 100 ms of simulated time. One that reaches a registry while it's down is lost, and one that it sent before it crashed still arrives.
- The registrar itself never crashes.
- A plan's `bull` and `cow` are in lower case. An animal is listed twice even if it's once a bull and once a cow, or if its two ids differ only in ways that don't count.
- A limit has a digit on each side of its point, if it has one. So `.5` and `5.` are refused, as are a sign and a `%`. Leading and trailing zeros are allowed, and the report repeats them.
- A plan's first round asks about the bulls and then the cows, each in the plan's order. So a plan of one bull and one cow has the log of that single mating.
- A later round asks once about each animal that any mating lacks, for as many generations as any of them needs. That uses one of the animal's tries.
- At `--depth 2` nobody is asked about a bull's parents, so their own unknown parents don't make him `thin`. The exception is a cow who is also his parent.
- A cow's unknown parents are listed, but make no mating `thin` unless she's the bull's parent.
- A gathered row is worded as in the first mating that has it, so it gives only that mating's generation and places, and "the calf" is that mating's.
- The registries after `waiting on` are sorted by their characters' codes, so capitals come first.
- A bull's number may have any number of leading zeros. A cow who's waiting counts toward the number of the bull that she has for now.
- An `undecided` mating could change a cow's bull if two outcomes that differ in that mating alone give her different bulls. It may be one of her own, which she reaches only if a cow above fills a bull or leaves him room.
