// What crosses the network.
import ./animals { Animal }
import ./pedigree { Answers, Generations }

// Questions are combined only within a round, so that a retry is never taken for a repeat.
// `inquiry` says whose round it is, and is the address that fragments go back to.
pub data Round { inquiry: Int, number: Int }

// Asks the animal's registry for its ancestry. One generation is just its parents.
pub data Question { round: Round, animal: Animal, generations: Generations }

// The part of a pedigree that one registry could supply for one question.
pub data Fragment { inquiry: Int, answers: Answers }

pub type Message = question(Question) | fragment(Fragment)

// A bound on the deliveries that a message can lead to, which shows that a round's traffic dies
// out. It's large enough for two referrals and a fragment to arrive twice each.
pub spec fn Question.weight(self) -> Int { 8 * Int(8).power(@generations - 1) }

pub spec fn Message.weight(self) -> Int {
  claim result >= 1

  if self is :question(question) { question.weight() } else { 1 }
}
