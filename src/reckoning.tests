import ./deals { Offer, Pledge }
import ./loot { Split }
import ./payment { Coins, Condition, Payment }

// The first thief's proposal gave the diamond to the first, and the ruby and the rest to the
// second.
fn ending(deals: List<Deal>) -> Ending {
  values = [Values { points: [30, 22, 16, 12, 9, 7, 4] }; 5]
  Ending {
    outcome: Outcome { author: 0, split: Split { owners: [0, 1, 1, 1, 1, 1, 1] } },
    values,
    deals,
  }
}

fn pays_if_ruby_goes_to(coins: Coins, seat: Seat) -> Pledge {
  Pledge {
    payments: [Payment { coins, condition: Condition { question: :owner(:ruby), answer: seat } }],
  }
}

fn signed(maker: Seat, taker: Seat, given: Pledge = Pledge {}, asked: Pledge = Pledge {}) -> Deal {
  Deal { offer: Offer { maker, taker, given, asked }, number: 1, signed_in: 0 }
}

test "a payment is made if its deal was signed and its condition came true" {
  settled = ending([
    signed(1, 0, given: pays_if_ruby_goes_to(20, 1), asked: pays_if_ruby_goes_to(9, 0)),
    signed(2, 3, asked: pays_if_ruby_goes_to(4, 1)),
    Deal { ..signed(4, 2, given: pays_if_ruby_goes_to(7, 1)), signed_in: none },
  ])

  expect seats.map(seat => settled.coins(seat)) == [50, 10, 34, 26, 30]
  expect seats.map(seat => settled.score(seat)) == [80, 80, 34, 26, 30]
  expect settled.winners() == [0, 1]
}
