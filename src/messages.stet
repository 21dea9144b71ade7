// What crosses the network.
import ./animals { Animal }
import ./pedigree { Answers, Generations }

// Questions are combined only within a round, so that a retry is never taken for a repeat.
// `inquiry` says whose round it is, and is the address that fragments go back to.
pub data Round { inquiry: Int, number: Int }

// Asks the animal's registry for its ancestry. One generation is just its parents.
pub data Question { round: Round, animal: Animal, generations: Generations }

// The part of a pedigree that one registry could supply for one question.
pub data Fragment { inquiry: Int, answers: Answers }

pub type Message = question(Question) | fragment(Fragment)
