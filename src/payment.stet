// Promised payments, and the most that they could come to.
import ./loot { Jewel, Outcome, Outlook, Seat, Split, Vote, seats }

// What each thief starts with. A coin is worth one point.
pub const purse = 30

pub type Coins = Int where 1 <= it <= purse

// Something that only the end of the game settles: who gets a jewel, or whose proposal passes. The
// answer is a thief, or nobody.
pub type Question = owner(Jewel) | author

const questions: [Question; 8] = [
  :author,
  :owner(:diamond),
  :owner(:ruby),
  :owner(:emerald),
  :owner(:sapphire),
  :owner(:opal),
  :owner(:pearl),
  :owner(:topaz),
]

pub data Condition { question: Question, answer: Seat, is_unless: Bool = false }
pub data Payment { coins: Coins, condition: Condition? = none }

fn answer_to(question: Question, outcome: Outcome) -> Seat? {
  match question {
    :owner(jewel) => outcome.split.owner(jewel)
    :author => outcome.author
  }
}

// A payment with no condition is due whatever the answer, so any one question will do for it.
fn Payment.question(self) -> Question { @condition?.question else :author }

fn Payment.is_due_given(self, answer: Seat?) -> Bool {
  condition = @condition else return true
  (answer == condition.answer) != condition.is_unless
}

// What this payment costs if the game ends in this way.
pub fn Payment.cost(self, outcome: Outcome) -> Int {
  claim result == match @condition {
    none => @coins
    some(Condition { question: :owner(jewel), answer, is_unless }) => if (outcome.split.owner(jewel)
          == answer)
        != is_unless {
      @coins
    } else {
      0
    }
    some(Condition { question: :author, answer, is_unless }) => if (outcome.author == answer)
        != is_unless {
      @coins
    } else {
      0
    }
  }

  if @is_due_given(answer_to(@question(), outcome)) { @coins } else { 0 }
}

// Whether this costs the same, whoever gets the jewels that `known` leaves out. If no proposal
// passes, nobody can get them.
pub fn Payment.is_settled_by(self, known: Outcome) -> Bool {
  known.author is none or answer_to(@question(), known) is not none
}

// Whether this payment is for the author's proposal, against it, or neither.
pub fn Payment.side(self, author: Seat) -> Vote? {
  // Nobody is said to oppose a proposal for coins that its passing would bring, or to back one for
  // coins that its failing would.
  claim every outcome: Outcome {
    if result is some(side) and @cost(outcome) > 0 { (outcome.author == author) == (side == :yes) }
  }

  some(Condition { question: :author, answer, is_unless }) = @condition else return none
  if answer == author {
    return if is_unless { :no } else { :yes }
  }

  if answer > author and not is_unless { :no } else { none }
}

// Each lost jewel stands for one rejected proposal, and neither can come back.
pub fn is_still_open(question: Question, answer: Seat, lost: [Jewel]) -> Bool {
  match question {
    :owner(jewel) => not lost.has(jewel)
    :author => answer >= lost.size
  }
}

pub spec fn can_happen(outcome: Outcome, outlook: Outlook) -> Bool {
  outcome.split.leaves_out(outlook.gone_if(outcome.author))
    and (if outcome.author is some(author) { author >= outlook.lost.size })
}

// The most that these payments could come to. A question has only one answer, so payments that
// need different answers to it don't add up.
pub fn worst_case(payments: [Payment], outlook: Outlook) -> Int {
  claim every outcome: Outcome {
    if can_happen(outcome, outlook) { payments.sum(payment => payment.cost(outcome)) <= result }
  }

  var worst = worst_split(payments, none, outlook.gone_if(none))
  for author in seats {
    if is_still_open(:author, author, outlook.lost) {
      worst = max(worst, worst_split(payments, author, outlook.gone_if(author)))
    }
  }

  worst
}

fn worst_split(payments: [Payment], passed: Seat?, gone: [Jewel]) -> Int {
  claim every outcome: Outcome {
    if outcome.author == passed and outcome.split.leaves_out(gone) {
      payments.sum(payment => payment.cost(outcome)) <= result
    }
  } by {
    costs_by_question(payments, outcome)
    prove every jewel: Jewel {
      cost_of_answer(payments, :owner(jewel), outcome.split.owner(jewel))
        <= worst_owner(payments, jewel, gone)
    }
  }

  cost_of_answer(payments, :author, passed)
    + Jewel.all.sum(jewel => worst_owner(payments, jewel, gone))
}

fn worst_owner(payments: [Payment], jewel: Jewel, gone: [Jewel]) -> Int {
  claim result >= cost_of_answer(payments, :owner(jewel), none)
  claim every seat: Seat {
    if not gone.has(jewel) { result >= cost_of_answer(payments, :owner(jewel), seat) }
  }

  var worst = cost_of_answer(payments, :owner(jewel), none)
  if gone.has(jewel) { return worst }
  for seat in seats {
    worst = max(worst, cost_of_answer(payments, :owner(jewel), seat))
  }

  worst
}

fn cost_of_answer(payments: [Payment], question: Question, answer: Seat?) -> Int {
  payments.sum(payment => {
    if payment.question() == question and payment.is_due_given(answer) { payment.coins } else { 0 }
  })
}

proof fn costs_by_question(payments: [Payment], outcome: Outcome) {
  claim payments.sum(payment => payment.cost(outcome))
    == questions.sum(question => cost_of_answer(payments, question, answer_to(question, outcome)))

  if payments.size > 0 { costs_by_question(payments[..payments.size - 1], outcome) }
}

// How much more these payments cost if the jewel has this owner than if it has none.
pub spec fn cost_of_owner(payments: [Payment], jewel: Jewel, owner: Seat?) -> Int {
  payments.sum(payment => {
    if payment.question() != :owner(jewel) { return 0 }
    (if payment.is_due_given(owner) { payment.coins } else { 0 })
      - (if payment.is_due_given(none) { payment.coins } else { 0 })
  })
}

pub proof fn costs_by_jewel(payments: [Payment], author: Seat, split: Split) {
  claim payments.sum(payment => payment.cost(Outcome { author, split }))
    == payments.sum(payment => payment.cost(Outcome { author }))
      + Jewel.all.sum(jewel => cost_of_owner(payments, jewel, split.owner(jewel)))

  if payments.size > 0 { costs_by_jewel(payments[..payments.size - 1], author, split) }
}
