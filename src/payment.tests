import random
import ./loot { Split }

fn if_gets(coins: Coins, seat: Seat, jewel: Jewel) -> Payment {
  Payment { coins, condition: Condition { question: :owner(jewel), answer: seat } }
}

fn unless_gets(coins: Coins, seat: Seat, jewel: Jewel) -> Payment {
  Payment { coins, condition: Condition { question: :owner(jewel), answer: seat, is_unless: true } }
}

fn if_passes(coins: Coins, author: Seat) -> Payment {
  Payment { coins, condition: Condition { question: :author, answer: author } }
}

// Its condition names one of `thieves`, and either their proposal or one of `jewels`.
pub fn random_payment(
  edit rng: random.Rng,
  most_coins: Coins = purse,
  thieves: [Seat] = seats,
  jewels: [Jewel] = Jewel.all,
  chance_certain: F64 = 0.0,
  chance_on_proposal: F64 = 0.2,
) -> Payment {
  coins = rng.between(1, most_coins)
  if rng.chance(chance_certain) { return Payment { coins } }
  jewel = jewels[rng.below(jewels.size)]
  condition = Condition {
    question: if rng.chance(chance_on_proposal) { :author } else { :owner(jewel) },
    answer: thieves[rng.below(thieves.size)],
    is_unless: rng.chance(0.3),
  }

  Payment { coins, condition }
}

fn having_lost(lost: [Jewel]) -> Outlook { Outlook { lost, at_stake: :topaz } }

const first_round: Outlook = having_lost([])

expect worst_case([], first_round) == 0
expect worst_case([Payment { coins: 5 }, if_passes(7, 0), if_gets(9, 0, :ruby)], first_round) == 21

// Only one thief can get a jewel, and only one proposal can pass.
expect worst_case([if_gets(20, 0, :ruby), if_gets(25, 1, :ruby)], first_round) == 25
expect worst_case([if_gets(20, 0, :ruby), if_gets(25, 0, :opal)], first_round) == 45
expect worst_case([if_gets(20, 0, :ruby), unless_gets(25, 0, :ruby)], first_round) == 25
expect worst_case([if_gets(20, 0, :ruby), unless_gets(25, 1, :ruby)], first_round) == 45
expect worst_case([if_passes(20, 0), if_passes(10, 1)], first_round) == 20

// A rejection frees the coins that were waiting on that proposal, or on the lost jewel.
expect worst_case([if_passes(20, 0), if_passes(10, 1)], having_lost([:opal])) == 10
expect worst_case([if_gets(20, 0, :ruby), unless_gets(5, 0, :ruby)], having_lost([:ruby])) == 5

type SmallPayment { coins: Coins, is_about_ruby: Bool, answer: Seat, is_unless: Bool }

test "the worst case is the dearest of all the endings" (drawn: List<SmallPayment>) {
  payments = drawn.map(small => {
    question: Question = if small.is_about_ruby { :owner(:ruby) } else { :author }
    condition = Condition { question, answer: small.answer, is_unless: small.is_unless }
    Payment { coins: small.coins, condition }
  })

  answers: [Seat?; 6] = [none, 0, 1, 2, 3, 4]
  at_stake = each(Jewel.ruby, Jewel.opal)
  var dearest = 0
  for author in answers {
    for owner in answers {
      is_ruby_lost = author is none or (author != 0 and at_stake == :ruby)
      if is_ruby_lost and owner is not none { continue }
      split = Split { owners: [none, owner, none, none, none, none, none] }
      dearest = max(dearest, payments.sum(payment => payment.cost(Outcome { author, split })))
    }
  }

  expect worst_case(payments, Outlook { lost: [], at_stake }) == dearest
}
