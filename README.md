# Ancestry across herd books

How inbred would the calf of a planned mating be, when its ancestors are recorded in several countries? `ancestry` simulates the registries and the network between them. It prints the exact chance that the calf inherits the same ancestral gene twice, the shared ancestors, the unknown parents and, apart from those, the branches that nobody answered for.

## Running it
Build it with `stet build -o tmp/ancestry`. In this run, a fifth of the messages are lost, the Dutch registry is down for a second, and the German one never answers:

    $ tmp/ancestry samples/holstein.txt CA:Northstar CA:Clover --loss 20 --crash NL@50ms+1s --silent DE
    Calf of CA:Northstar and CA:Clover, traced to generation 5
    Inbreeding: 9/128 (7.03%), provisional

    Shared ancestors
      US:Chief  5/128  3.91%
      NL:Adema  1/32   3.13%

    Shared only through those
      US:Liberty
      US:Pioneer

    Unknown parents
      CA:Maple    dam unknown
      US:Belle    dam unknown
      NL:Adema    sire and dam unknown
      CA:Willow   sire and dam unknown
      US:Pioneer  sire and dam unknown
      US:Liberty  dam unknown

    Unanswered branches
      DE:Heidi   generation 3  dam of NL:Tjerk
      DE:Kaiser  generation 4  sire of US:Belle

Without `--silent DE`, another shared ancestor turns up, and the result is `5/64 (7.81%), final`.

The file has a line of `ANIMAL SIRE DAM` for each record. An id is `REGISTRY:NAME`, `?` is an unknown parent, and a word that begins with `#` starts a comment. Each registry is given only its own animals' lines.

| Option | Meaning |
|-|-|
| `--depth N` | The last generation to trace, where the sire and dam are the first. The default is 5. |
| `--tries N` | How often the registrar asks about an animal before giving up. The default is 5. |
| `--loss PERCENT`, `--repeats PERCENT` | How many messages are lost, and how many arrive twice. |
| `--silent US` | A registry that never answers. It can be repeated. |
| `--crash US@150ms`, `--crash US@150ms+2s` | A crash for good, or for a time. It can be repeated. |
| `--seed N` | Decides the delays, losses and repeats. The same seed gives the same run. |
| `--log` | First prints what happened on the network. There, `US:Chief+2` is a question about two generations of his ancestors. |

It exits with 0 for a final result, 1 for an error in the records, 2 for bad input or lost output, and 3 for a provisional result with no errors.

## The rules that the nodes follow
- **A registry** (src/registry.stet) traces a question back through its own book, sends the registrar that fragment, and refers imported parents to their registries. It combines a question with an earlier one about the same ancestor in the same round, unless the new one goes deeper. A crash loses its memory of questions, but not its book.
- **The registrar** (src/registrar.stet) gathers fragments. After a quiet second it pieces them together, and starts a new round for the animals that are still unanswered.

src/simulation.stet runs them on src/network.stet. Then src/family.stet ends any loops, and src/inbreeding.stet works out Wright's coefficient.

That last step's time grows at least as the square of the number of shared ancestors in a closely bred herd. A pedigree of about 4,000 took a third of a second, one of 15,000 took ten seconds, and one of 33,000, over 40 generations, took two minutes.

## What's proved
Each of these is about one step, and holds whenever that step returns.
- The pedigree that's pieced together has just the ancestors that the answers lead to within the depth, each once, in its nearest generation. Below the depth, one is marked unanswered exactly when there's no answer about it.
- If the gathered answers agree with the combined books, and no ancestor is unanswered, that pedigree has the same ancestors, generations and parents as the combined one.
- The verdict is provisional exactly when an ancestor is unanswered. Its exit code is 0 exactly when none is, and no error was found.
- A registry answers only for its own animals, and says just what its book says. It answers a question about one of them, unless it remembers one at least as deep, and then it has no answer or referral to send. Each question that it refers about their ancestors asks for fewer generations.
- The registrar stores the answers in its own inquiry's fragments, and no others. A timeout changes no answer, and it stops asking only when each unanswered animal's tries have run out.
- No animal is its own ancestor in the family that the fraction is worked out from.

## What's only tested
- The arithmetic. The printed fraction is compared with the textbook's recursion on one combined pedigree, and each share with Wright's sum over paths, on generated herds.
- That the steps add up across the network: parents are referred onward, tries are counted, an inquiry ends, and combining costs no generation. The tests have losses, repeats, reordering, crashes and three inquiries at once.
- That every loop is broken at a link that's reported, and no other link is left out.
- That without loops, a provisional fraction is never above the final one.
- Reading the file and the options, and wording the report and the log.

Overflow and indexes are checked at run time, where the compiler hasn't ruled them out.
