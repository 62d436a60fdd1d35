import ./loot { Split }
import ./payment { Coins, Payment }

// The first thief's proposal gave the diamond to the first, and the ruby and the rest to the
// second.
fn ending(deals: List<Deal>, polls: List<Poll> = []) -> Ending {
  values = [Values { points: [30, 22, 16, 12, 9, 7, 4] }; 5]
  Ending {
    outcome: Outcome { author: 0, split: Split { owners: [0, 1, 1, 1, 1, 1, 1] } },
    values,
    deals,
    polls,
  }
}

fn pays_if_ruby_goes_to(coins: Coins, seat: Seat) -> Pledge {
  Pledge {
    payments: [Payment { coins, condition: Condition { question: :owner(:ruby), answer: seat } }],
  }
}

fn signed(maker: Seat, taker: Seat, given: Pledge = Pledge {}, asked: Pledge = Pledge {}) -> Deal {
  Deal { offer: Offer { maker, taker, given, asked }, number: 1, signed_in: 0 }
}

test "a payment is made if its deal was signed and its condition came true" {
  settled = ending([
    signed(1, 0, given: pays_if_ruby_goes_to(20, 1), asked: pays_if_ruby_goes_to(9, 0)),
    signed(2, 3, asked: pays_if_ruby_goes_to(4, 1)),
    Deal { ..signed(4, 2, given: pays_if_ruby_goes_to(7, 1)), signed_in: none },
  ])

  expect seats.map(seat => settled.coins(seat)) == [50, 10, 34, 26, 30]
  expect seats.map(seat => settled.score(seat)) == [80, 80, 34, 26, 30]
  expect settled.winners() == [0, 1]
}

const first_poll = Poll { author: 0, ballots: [:yes, :no, :yes, :no, :no] }
const second_poll = Poll { author: 1, ballots: [none, :yes, :yes, :yes, :no] }

// A deal in which the third thief pays a partner if a proposal passes, or else unless it does.
fn bet(partner: Seat, side: Vote, author: Seat) -> Deal {
  condition = Condition { question: :author, answer: author, is_unless: side == :no }
  signed(2, partner, given: Pledge { payments: [Payment { coins: 1, condition }] })
}

test "a thief with deals on each side of a vote was playing both" {
  found = ending([bet(3, :no, 0), bet(0, :yes, 0), bet(1, :no, 0)], [first_poll]).double_dealers()
  expect found == [DoubleDealer { seat: 2, author: 0, backers: [0], opponents: [1, 3] }]
}

test "two deals on one side, or a thief's own vote, aren't both sides" {
  expect ending([bet(1, :no, 0), bet(3, :no, 0)], [first_poll]).double_dealers() == []
}

test "a deal doesn't count toward a vote that came before it" {
  deals: List<Deal> = [bet(3, :no, 0), Deal { ..bet(0, :yes, 0), signed_in: 1 }]
  expect ending(deals, [first_poll]).double_dealers() == []
}

test "a partner who had lost their vote still counts" {
  expect ending([bet(0, :no, 1), bet(1, :yes, 1)], [second_poll]).double_dealers()
    == [DoubleDealer { seat: 2, author: 1, backers: [1], opponents: [0] }]
}

test "a deal from an earlier round counts toward a later vote" {
  deals: List<Deal> = [bet(3, :yes, 1), Deal { ..bet(4, :no, 1), signed_in: 1 }]
  expect ending(deals, [first_poll, second_poll]).double_dealers()
    == [DoubleDealer { seat: 2, author: 1, backers: [3], opponents: [4] }]
}

test "a proposal that never came to a vote has no sides" {
  expect ending([bet(0, :yes, 0), bet(1, :no, 0)], [second_poll]).double_dealers() == []
}
