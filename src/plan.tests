import random
import ./loot { Values, Vote }
import ./payment { Condition, Payment, random_payment }
import ./promise { Promise }

// What an author knows, if jewels are lost from the topaz back, and are worth less in that order.
fn view_of(author: Seat) -> View {
  View {
    seat: author,
    values: Values { points: [30, 22, 16, 12, 9, 7, 4] },
    author,
    stage: :proposing,
    awaited: [author],
    lost: Jewel.all.reversed()[..author],
    at_stake: Jewel.all[6 - author],
    deals: [],
    promised_vote: none,
  }
}

fn yes_for(voter: Seat, jewels: [Jewel]) -> Backing {
  var gifts = Split {}
  for jewel in jewels { gifts.owners[Int(jewel)] = voter }
  Backing { voter, promise: Promise { author: 0, vote: :yes, gifts } }
}

fn first_proposal(votes: [Backing]) -> [Seat?; 7] {
  Planner(view_of(0), Ledger { votes }).proposal().owners
}

test "with no promises, the last two to propose get the cheapest jewels" {
  expect first_proposal([]) == [0, 0, 0, 4, 4, 3, 3]
}

test "it meets the cheapest promises that go together" {
  votes = [
    yes_for(1, [:topaz]),
    yes_for(2, [:topaz, :pearl]),
    yes_for(3, [:ruby]),
    yes_for(4, [:emerald]),
  ]
  expect first_proposal(votes) == [0, 0, 4, 0, 0, 0, 1]
}

test "it takes a chance rather than give everything away" {
  votes = [yes_for(1, [:topaz]), yes_for(2, Jewel.all[..6])]
  expect first_proposal(votes) == [0, 0, 0, 0, 4, 4, 1]
}

test "it gives an unbound voter fewer jewels, if two would leave it nothing to gain" {
  (coins, share) = each((51, 2), (52, 1), (67, 1), (68, 0))
  failing = Condition { question: :author, answer: 3, is_unless: true }
  ledger = Ledger { income: List.filled(coins, Payment { coins: 1, condition: failing }) }
  expect Planner(view_of(3), ledger).proposal().share(4).size == share
}

fn random_backing(edit rng: random.Rng) -> Backing {
  var gifts = Split {}
  for jewel in rng.sample(Jewel.all, rng.between(1, 5)) { gifts.owners[Int(jewel)] = rng.below(5) }
  author: Seat = if rng.chance(0.9) { 1 } else { 2 }
  Backing {
    voter: rng.between(2, 4),
    promise: Promise { author, vote: :yes, gifts, is_unless: rng.chance(0.15) },
  }
}

fn all_splits(view: View) -> List<Split> {
  left = 7 - view.lost.size
  List.filled_by(5.pow(left), code => {
    var split = Split {}
    for at in 0..left { split.owners[at] = code / 5.pow(at) % 5 }
    split
  })
}

fn gain_by(view: View, ledger: Ledger, split: Split) -> Int {
  split.share(view.seat).sum(jewel => view.values.of(jewel))
    + ledger.net(Outcome { author: view.seat, split })
    - ledger.net(Outcome {})
}

test "it finds the best split that's sure to pass, as trying every split would" (seed: Int) {
  var rng = random.new(seed)
  view = view_of(1)
  ledger = Ledger {
    income: List.filled_by(rng.below(6), _ => random_payment(edit rng)),
    debts: List.filled_by(rng.below(3), _ => random_payment(edit rng)),
    votes: List.filled_by(rng.below(9), _ => random_backing(edit rng)),
  }

  var gains = Map<Split, Int>()
  for split in all_splits(view) {
    bound = seats.count(
      seat => ledger.votes.any(each => each.voter == seat and each.promise.is_due(1, split))
    )
    if bound < 2 { continue }
    gains[split] = gain_by(view, ledger, split)
  }

  planner = Planner(view, ledger)
  found = planner.cheapest_pair().map(pair => planner.complete(pair.gifts))
  expect (found is none) == gains.is_empty()
  if found is some(split) { expect gains.get(split) == gains.values().max() }
  expect planner.proposal().is_complete(view.lost)
}

// A vote on this thief's proposal, whose condition mostly gives jewels to `owner`.
fn random_vote(edit rng: random.Rng, view: View, vote: Vote, owner: Seat) -> Promise {
  var gifts = Split {}
  for jewel in rng.sample(Jewel.all[..7 - view.lost.size], rng.below(8)) {
    gifts.owners[Int(jewel)] = if rng.chance(0.9) { owner } else { seats[rng.below(5)] }
  }

  Promise { author: view.seat, vote, gifts, is_unless: rng.chance(0.2) }
}

test "in any round, and whatever its deals, its proposal gains it something if any would" (
  seed: Int,
) {
  var rng = random.new(seed)
  for author in seats {
    view = view_of(author)
    var ledger = Ledger {
      income: List.filled_by(rng.below(3), _ => random_payment(edit rng)),
      debts: List.filled_by(rng.below(3), _ => random_payment(edit rng)),
      own_votes: List.filled_by(rng.below(2), _ => random_vote(edit rng, view, :no, author)),
    }

    for voter in seats[author + 1..] {
      if rng.chance(0.5) { continue }
      ledger.votes.push(Backing { voter, promise: random_vote(edit rng, view, :yes, voter) })
    }

    // It's paid more and more if its proposal fails, until no split is worth passing.
    var best = all_splits(view).map(split => gain_by(view, ledger, split)).max()
      else panic("there's a split")
    failing = Condition { question: :author, answer: author, is_unless: true }
    while best > 0 {
      expect gain_by(view, ledger, Planner(view, ledger).proposal()) > 0
      ledger.income.push(Payment { coins: 3, condition: failing })
      best -= 3
    }
  }
}

test "it gives unbound voters the jewels that cost it least, as trying every split would" (
  seed: Int,
) {
  var rng = random.new(seed)
  (author, courted) = each((1, seats[3..]), (2, seats[4..]), (3, seats[4..]))
  view = view_of(author)
  ledger = Ledger { income: List.filled_by(rng.below(12), _ => random_payment(edit rng)) }
  choices = all_splits(view).filter(split => courted.all(voter => split.share(voter).size >= 2))
  best = choices.map(split => gain_by(view, ledger, split)).max() else panic("there's a split")
  proposal = Planner(view, ledger).proposal()
  expect if best > 0 {
    choices.has(proposal) and gain_by(view, ledger, proposal) == best
  }
}
