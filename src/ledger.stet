// What some deals come to for one thief, so that a computer can weigh them, signed or not.
import ./deals { Deal, Offer }
import ./loot { Jewel, Outcome, Seat, Split }
import ./payment { Payment }
import ./promise { Promise }

// A vote that another thief has promised.
pub data Backing { voter: Seat, promise: Promise }

pub data Ledger {
  income: List<Payment> = [],
  debts: List<Payment> = [],
  votes: List<Backing> = [],
  own_votes: List<Promise> = [],
}

pub fn of_offer(offer: Offer, seat: Seat) -> Ledger {
  (voter, theirs, own) = if seat == offer.maker {
    (offer.taker, offer.asked, offer.given)
  } else {
    (offer.maker, offer.given, offer.asked)
  }

  votes = theirs.promises.map(promise => Backing { voter, promise })
  Ledger { income: theirs.payments, debts: own.payments, votes, own_votes: own.promises }
}

pub fn of_signed(deals: [Deal], seat: Seat) -> Ledger {
  var total = Ledger {}
  for deal in deals {
    if deal.is_signed() { total = total.plus(of_offer(deal.offer, seat)) }
  }

  total
}

pub fn Ledger.plus(take self, other: Ledger) -> Ledger {
  @income.extend(other.income)
  @debts.extend(other.debts)
  @votes.extend(other.votes)
  @own_votes.extend(other.own_votes)
  self
}

// The coins that come in, less those that go out, if the game ends in this way.
pub fn Ledger.net(self, outcome: Outcome) -> Int {
  @income.sum(each => each.cost(outcome)) - @debts.sum(each => each.cost(outcome))
}

// What it adds to `net`, if the jewel has this owner.
pub spec fn Ledger.net_of_owner(self, jewel: Jewel, owner: Seat?) -> Int {
  claim if owner is none { result == 0 }

  payment.cost_of_owner(@income, jewel, owner) - payment.cost_of_owner(@debts, jewel, owner)
}

pub proof fn net_by_jewel(ledger: Ledger, author: Seat, split: Split) {
  claim ledger.net(Outcome { author, split })
    == ledger.net(Outcome { author })
      + Jewel.all.sum(jewel => ledger.net_of_owner(jewel, split.owner(jewel)))

  payment.costs_by_jewel(ledger.income, author, split)
  payment.costs_by_jewel(ledger.debts, author, split)
}

// The least that `net` can be, if the jewels that `known` leaves out may go to anyone.
pub fn Ledger.least(self, known: Outcome) -> Int {
  claim every author: Seat, split: Split {
    if known.author == author and every jewel: Jewel {
      known.split.owner(jewel) is none or known.split.owner(jewel) == split.owner(jewel)
    } {
      result <= @net(Outcome { author, split })
    }
  }

  @income.sum(each => if each.is_settled_by(known) { each.cost(known) } else { 0 })
    - @debts.sum(each => if each.is_settled_by(known) { each.cost(known) } else { each.coins })
}

// The jewels that an ending leaves out may go to anyone.
pub fn Ledger.loses_at_most(self, coins: Int, endings: [Outcome]) -> Bool {
  claim if result and endings.has(Outcome {}) { @net(Outcome {}) + coins >= 0 }
  claim every author: Seat, split: Split {
    if result and endings.has(Outcome { author }) { @net(Outcome { author, split }) + coins >= 0 }
  }

  endings.all(ending => @least(ending) + coins >= 0)
}
