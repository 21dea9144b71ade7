// The command, which runs one inquiry and prints its report.
import cli
import io
import system
import ./allotment
import ./animals { Animal, standard_spelling }
import ./books { Books }
import ./findings { Findings }
import ./inbreeding
import ./input { BadInput }
import ./inquiry_rules { books_say }
import ./journal
import ./limit { Limit, usual_limit }
import ./network { Percent }
import ./outage { Outage }
import ./pedigree { Mating, Scope }
import ./pedigree_rules { is_pedigree, is_recorded, is_sire_and_dam }
import ./plan { Plan }
import ./plan_report
import ./registrar { Tries }
import ./report
import ./simulation { Conditions, Outcome }

// Nobody is asked about the last generation, so a depth of 1 wouldn't even look up the mates.
pub type Depth = Int where it >= 2

// Asks simulated breed registries how inbred the calf of a planned mating would be, or chooses a
// bull for each cow in a plan.
data Options {
  books: cli.File,       // the herd books, in lines of ANIMAL SIRE DAM
  sire: Animal?,         // the bull, as REGISTRY:NAME
  dam: Animal?,          // the cow, as REGISTRY:NAME
  plan: cli.File?,       // lines of bull ID [MOST COWS] or cow ID, in place of SIRE and DAM
  limit: Limit?,         // the most inbreeding that a plan allows (0 to 100) (6.25 by default)
  depth: Depth = 5,      // generations to trace, where the sire and dam are the first
  tries: Tries = 5,      // times to ask about an animal before giving up
  loss: Percent = 0,     // how many messages are lost
  repeats: Percent = 0,  // how many messages arrive twice
  silent: List<Text>,    // a registry that never answers
  crash: List<Outage>,   // a crash, for good as in US@150ms, or for a time as in US@150ms+2s
  seed: Int = 1,         // decides the delays, losses and repeats
  log: Bool,             // print what happened on the network, before the report
}
  where plan is none or (sire is none and dam is none), "--plan takes the place of SIRE and DAM",
    plan is not none or limit is none, "--limit needs --plan",
    plan is not none or (sire is not none and dam is not none),
    "too few arguments for BOOKS SIRE DAM: expected 3",
    plan is not none or sire != dam, "the sire and the dam are the same animal"

Options is cli.Cli {
  books as "BOOKS",
  sire as "SIRE",
  dam as "DAM",
  plan as "--plan FILE",
  limit as "--limit PERCENT",
  loss as "--loss PERCENT",
  repeats as "--repeats PERCENT",
  silent as "--silent REGISTRY",
  crash as "--crash OUTAGE"
}

fn read_file(path: Path) -> Text {
  io.read_text(path) catch e { fail BadInput { message: "{e}" } }
}

fn read_books(path: Path) -> Books { books.parse(read_file(path)) }

fn read_plan(path: Path) -> Plan { plan.parse(read_file(path)) }

// Returns what to print, and the exit code.
fn inquire(options: Options) -> (Text, u8) {
  // The inquiry is about the mates or the plan that were named, and `gather` gets all the options.
  claim never uses simulation.run except [gather]
  claim before gather(scope, given) {
    identical(given, options)
      and scope.depth == options.depth
      and if options.plan is none {
        scope.mates.size == 2 and options.sire == scope.mates[0] and options.dam == scope.mates[1]
      } else {
        last read_plan returned herd and scope.mates == herd.bulls + herd.cows
      }
  }

  // It's the answer for the plan or the mates that were named, with all the same options.
  claim if succeeds and options.plan is none {
    any trace_mating(mating, given) returned answer {
      options.sire == mating.sire
        and options.dam == mating.dam
        and options.depth == mating.depth
        and identical(given, options)
        and result == answer
    }
  }

  claim if succeeds and options.plan is not none {
    any choose_bulls(herd, given) returned answer {
      (last read_plan returned listed and herd == listed)
        and identical(given, options)
        and result == answer
    }
  }

  if options.plan is some(file) { return choose_bulls(read_plan(file.path()), options) }

  (some(sire), some(dam)) = (options.sire, options.dam) else panic("a run has a plan or two mates")
  trace_mating(Mating { sire, dam, depth: options.depth }, options)
}

fn trace_mating(mating: Mating, options: Options) -> (Text, u8) {
  proved require mating.depth == options.depth

  // The report and the exit code are about the whole pedigree that the simulation gathered.
  claim if succeeds {
    any simulation.run returned outcome {
      findings = Findings(mating, outcome.ancestors)
      result.0.ends_with(report.write(findings, inbreeding.calculate(findings.family)))
        and result.1 == findings.verdict().exit_code
    }
  }

  // A final result never rests on an animal that the books lack, short of the last generation.
  claim if succeeds and result.1 == 0 {
    any simulation.run(given, _, _, _) returned outcome {
      every ancestor in outcome.ancestors {
        ancestor.generation == mating.depth or books_say(given, ancestor.animal) is :recorded(_)
      }
    }
  }

  // Nor does one animal stand in its pedigree as both a bull and a cow.
  claim if succeeds and result.1 == 0 {
    any simulation.run returned outcome {
      every animal: Animal { not is_sire_and_dam(animal, outcome.ancestors, mating) }
    }
  }

  // And both mates' registries have given their records, whatever the options.
  claim if succeeds and result.1 == 0 {
    any simulation.run returned outcome {
      is_recorded(mating.sire, outcome.ancestors) and is_recorded(mating.dam, outcome.ancestors)
    }
  }

  outcome = gather(mating.scope(), options)
  findings = Findings(mating, outcome.ancestors)
  prove every ancestor in findings.ancestors {
    if ancestor.parentage is :answered(:no_record) {
      findings.errors.has(:no_record(ancestor.animal))
    }
  }

  // With a code of 0 there's no error and no silence, which gives the last three claims.
  exit_code = findings.verdict().exit_code
  prove if exit_code == 0 {
    every ancestor in outcome.ancestors {
      ancestor.generation == mating.depth or ancestor.parentage is :answered(:recorded(_))
    }
  }

  prove if exit_code == 0 {
    every animal: Animal { not is_sire_and_dam(animal, outcome.ancestors, mating) }
  }

  prove if exit_code == 0 {
    is_recorded(mating.sire, outcome.ancestors) and is_recorded(mating.dam, outcome.ancestors)
  }

  written = report.write(findings, inbreeding.calculate(findings.family))
  (log_of(outcome, options) + written, exit_code)
}

fn choose_bulls(herd: Plan, options: Options) -> (Text, u8) {
  // The whole plan is one inquiry.
  claim simulation.run.calls.size <= 1

  // Each cow's choice is made from what it gathered. The report and the exit code cover them all.
  claim before plan_report.write(reached, allowed, quotas, made) {
    last simulation.run returned gathered
      and reached == options.depth
      and allowed == (options.limit else usual_limit)
      and identical(quotas, herd.quotas)
      and made == allotment.allot(herd, reached, allowed, gathered.answers)
  }

  claim if succeeds {
    any plan_report.write(_, _, _, made) returned written {
      result.0.ends_with(written) and result.1 == plan_report.overall_verdict(made).exit_code
    }
  }

  (depth, limit) = (options.depth, options.limit else usual_limit)
  outcome = gather(herd.scope(depth), options)
  choices = allotment.allot(herd, depth, limit, outcome.answers)
  printed = log_of(outcome, options) + plan_report.write(depth, limit, herd.quotas, choices)
  (printed, plan_report.overall_verdict(choices).exit_code)
}

fn gather(scope: Scope, options: Options) -> Outcome {
  // Every option reaches the simulation, whichever others are given with it.
  claim before simulation.run(given, traced, tries, conditions) {
    last read_books returned found
      and identical(given, found)
      and traced == scope
      and tries == options.tries
      and conditions.seed == options.seed
      and conditions.loss == options.loss
      and conditions.repeats == options.repeats
      and conditions.keeps_log == options.log
      and conditions.outages.size == options.silent.size + options.crash.size
      and (every code in options.silent {
        conditions.outages.has(Outage { registry: standard_spelling(code) })
      })
      and (every crash in options.crash { conditions.outages.has(crash) })
  }

  claim if succeeds { is_pedigree(result.ancestors, scope, result.answers) }
  claim if succeeds {
    last simulation.run(given, _, _, _) returned outcome
      and identical(result, outcome)
      and every ancestor in result.ancestors {
        if ancestor.parentage is :answered(answer) { answer == books_say(given, ancestor.animal) }
      }
  }

  all_books = read_books(options.books.path())
  outages = options.silent.map(code => Outage { registry: standard_spelling(code) }) + options.crash
  if outages.first_where(outage => not all_books.has(outage.registry)) is some(stray) {
    fail BadInput { message: "the herd books have no registry \"{stray.registry}\"" }
  }

  conditions = Conditions {
    seed: options.seed,
    loss: options.loss,
    repeats: options.repeats,
    outages,
    keeps_log: options.log,
  }

  simulation.run(all_books, scope, options.tries, conditions)
}

fn log_of(outcome: Outcome, options: Options) -> Text {
  if options.log { "{journal.write(outcome.log)}\n" } else { "" }
}

// `cli.read` keeps just the last one. If the option were a list, --help would say to repeat it.
fn has_second_plan() -> Bool {
  words = Env.args()
  options_end = words.find_where(word => word == "--") else words.size
  words[..options_end].count(word => word.cut('=').0 == "--plan") > 1
}

fn main() -> u8 {
  claim before io.write_stdout(printed) { last inquire returned answer and printed == answer.0 }
  claim io.write_stdout never returned _ or (last inquire returned answer and result == answer.1)

  // It never ends without a report or a message.
  claim io.write_stdout returned _ or io.report called or cli.report called

  options = cli.read<Options>("ancestry") catch e { return cli.report(e) }
  if has_second_plan() {
    return cli.report(cli.invalid("ancestry", "--plan can be given only once"))
  }

  (output, exit_code) = inquire(options) catch bad {
    return io.report(2, "ancestry: {system.unquoted_line(bad.message)}")
  }

  io.write_stdout(output) catch e { return io.report(2, "ancestry: output was lost: {e}") }
  exit_code
}
