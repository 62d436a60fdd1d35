import random
import ./loot { Values }
import ./payment { Condition, Payment }
import ./promise { Promise }

// What an author knows, if jewels are lost from the topaz back, and are worth less in that order.
fn view_of(author: Seat) -> View {
  View {
    seat: author,
    values: Values { points: [30, 22, 16, 12, 9, 7, 4] },
    author,
    stage: :proposing,
    awaited: [author],
    lost: Jewel.all.reversed()[..author],
    at_stake: Jewel.all[6 - author],
    deals: [],
    promised_vote: none,
  }
}

fn yes_for(voter: Seat, jewels: [Jewel]) -> Backing {
  var gifts = Split {}
  for jewel in jewels { gifts.owners[Int(jewel)] = voter }
  Backing { voter, promise: Promise { author: 0, vote: :yes, gifts } }
}

fn first_proposal(votes: [Backing]) -> [Seat?; 7] {
  Planner(view_of(0), Ledger { votes }).proposal().owners
}

test "with no promises, the last two to propose get the cheapest jewels" {
  expect first_proposal([]) == [0, 0, 0, 4, 4, 3, 3]
}

test "it meets the cheapest promises that go together" {
  votes = [
    yes_for(1, [:topaz]),
    yes_for(2, [:topaz, :pearl]),
    yes_for(3, [:ruby]),
    yes_for(4, [:emerald]),
  ]
  expect first_proposal(votes) == [0, 0, 4, 0, 0, 0, 1]
}

test "it takes a chance rather than give everything away" {
  votes = [yes_for(1, [:topaz]), yes_for(2, Jewel.all[..6])]
  expect first_proposal(votes) == [0, 0, 0, 0, 4, 4, 1]
}

fn random_payment(edit rng: random.Rng) -> Payment {
  question: payment.Question = if rng.chance(0.2) {
    :author
  } else {
    :owner(Jewel.all[rng.below(7)])
  }

  condition = Condition { question, answer: rng.below(5), is_unless: rng.chance(0.3) }
  Payment { coins: rng.between(1, 30), condition }
}

fn random_backing(edit rng: random.Rng) -> Backing {
  var gifts = Split {}
  for jewel in rng.sample(Jewel.all, rng.between(1, 5)) { gifts.owners[Int(jewel)] = rng.below(5) }
  author: Seat = if rng.chance(0.9) { 1 } else { 2 }
  Backing {
    voter: rng.between(2, 4),
    promise: Promise { author, vote: :yes, gifts, is_unless: rng.chance(0.15) },
  }
}

test "it finds the best split that's sure to pass, as trying every split would" (seed: Int) {
  var rng = random.new(seed)
  view = view_of(1)
  ledger = Ledger {
    income: List.filled_by(rng.below(6), _ => random_payment(edit rng)),
    debts: List.filled_by(rng.below(3), _ => random_payment(edit rng)),
    votes: List.filled_by(rng.below(9), _ => random_backing(edit rng)),
  }

  var gains = Map<Split, Int>()
  for code in 0..5.pow(6) {
    var split = Split {}
    for at in 0..6 { split.owners[at] = code / 5.pow(at) % 5 }
    bound = seats.count(
      seat => ledger.votes.any(each => each.voter == seat and each.promise.is_due(1, split))
    )
    if bound < 2 { continue }
    gains[split] = split.share(1).sum(jewel => view.values.of(jewel))
      + ledger.net(Outcome { author: 1, split })
      - ledger.net(Outcome {})
  }

  planner = Planner(view, ledger)
  found = planner.cheapest_pair().map(pair => planner.complete(pair.gifts))
  expect (found is none) == gains.is_empty()
  if found is some(split) { expect gains.get(split) == gains.values().max() }
  expect planner.proposal().is_complete(view.lost)
}
