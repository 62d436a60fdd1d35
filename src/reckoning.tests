import ./deals { Offer, Pledge }
import ./loot { Split }
import ./payment { Coins, Condition, Payment }

// The first thief's proposal gave the diamond to the first, and the ruby and the rest to the
// second.
fn ending(deals: List<Deal>, polls: List<Poll> = []) -> Ending {
  values = [Values { points: [30, 22, 16, 12, 9, 7, 4] }; 5]
  Ending {
    outcome: Outcome { author: 0, split: Split { owners: [0, 1, 1, 1, 1, 1, 1] } },
    values,
    deals,
    polls,
  }
}

fn pays_if_ruby_goes_to(coins: Coins, seat: Seat) -> Pledge {
  Pledge {
    payments: [Payment { coins, condition: Condition { question: :owner(:ruby), answer: seat } }],
  }
}

fn signed(maker: Seat, taker: Seat, given: Pledge = Pledge {}, asked: Pledge = Pledge {}) -> Deal {
  Deal { offer: Offer { maker, taker, given, asked }, number: 1, signed_in: 0 }
}

test "a payment is made if its deal was signed and its condition came true" {
  settled = ending([
    signed(1, 0, given: pays_if_ruby_goes_to(20, 1), asked: pays_if_ruby_goes_to(9, 0)),
    signed(2, 3, asked: pays_if_ruby_goes_to(4, 1)),
    Deal { ..signed(4, 2, given: pays_if_ruby_goes_to(7, 1)), signed_in: none },
  ])

  expect seats.map(seat => settled.coins(seat)) == [50, 10, 34, 26, 30]
  expect seats.map(seat => settled.score(seat)) == [80, 80, 34, 26, 30]
  expect settled.winners() == [0, 1]
}

const first_poll = Poll { author: 0, ballots: [:yes, :no, :yes, :no, :no] }

test "a thief with deals on each side of a vote was playing both" {
  found = ending([signed(0, 2), signed(2, 1), signed(2, 3)], [first_poll]).double_dealers()
  expect found == [DoubleDealer { seat: 2, author: 0, backers: [0], opponents: [1, 3] }]
}

test "two deals on one side, or a thief's own vote, aren't both sides" {
  expect ending([signed(2, 1), signed(2, 3)], [first_poll]).double_dealers() == []
}

test "a deal doesn't count toward a vote that came before it" {
  deals: List<Deal> = [signed(2, 3), Deal { ..signed(2, 0), signed_in: 1 }]
  expect ending(deals, [first_poll]).double_dealers() == []
}

test "a partner who had lost their vote was on neither side" {
  second_poll = Poll { author: 1, ballots: [none, :yes, :yes, :yes, :no] }
  expect ending([signed(2, 0), signed(2, 1)], [second_poll]).double_dealers() == []
}

test "a deal from an earlier round counts toward a later vote" {
  deals: List<Deal> = [signed(2, 3), Deal { ..signed(2, 4), signed_in: 1 }]
  second_poll = Poll { author: 1, ballots: [none, :yes, :yes, :yes, :no] }
  expect ending(deals, [first_poll, second_poll]).double_dealers()
    == [DoubleDealer { seat: 2, author: 1, backers: [3], opponents: [4] }]
}
