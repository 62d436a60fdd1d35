import random
import ../den { Den, any_moods, cheapest_first, everything, five_people, worth_to }
import ../gang { game_of }
import ../loot { Values }
import ../payment { random_payment }
import ../phrase { Speaker }

// Why a computer in the first seat would drop these terms from bob, as the game begins.
fn flaw_for_author(terms: Str) -> Flaw? {
  playing = Game.start([Values { points: [30, 22, 16, 12, 9, 7, 4] }; 5], Jewel.all[..])
  bob = Speaker { names: ["crow", "bob", "cat", "dan", "eve"], seat: 1, addressee: 0 }
  Computer { view: playing.view(0), mood: 0, computers: [0] }.flaw_in(bob.offer(terms))
}

test flaw_for_author {
  "i pay 30, i vote no on yours"                   => :opposes_its_proposal
  "i pay 30, you vote no on yours"                 => :opposes_its_proposal
  "i pay 30, you vote no on mine"                  => :vote_not_for_sale
  "i pay 5, you pay 5"                             => :nothing_to_gain
  "you pay 26, i vote yes on yours"                => :over_budget
  "you pay 22, i vote yes on yours if i get topaz" => :yes_not_worth_it
  "you pay 21, i vote yes on yours if i get topaz" => none
}

test "a computer signs any offer that only pays it" {
  var den = Den(each("ann crow jay magpie raven", "crow ann jay magpie raven"), any_moods())
  for terms in ["i pay 1", "i pay 2 unless yours passes", "i pay 3 if jay gets opal, i pay 1"] {
    expect den.offer("ann", "crow", terms)
  }
}

test "a computer drops an offer that brings it nothing, or too little for what it asks" {
  var den = Den(each("ann crow jay magpie raven", "ann jay magpie raven crow"), any_moods())
  refused = [
    "you pay 1",
    "i pay 19, you vote yes on mine",
    "i pay 25 unless mine passes, you vote yes on mine",
    "i pay 30 if jay gets opal, you vote yes on mine",
    "i pay 30, you pay 11 if i get opal, you vote yes on mine",
    "you vote yes on mine unless you get {everything}",
    "you vote yes on mine if you get {everything}, you vote yes on mine if you get opal",
    "you vote yes on mine if you get {everything}, you pay 5",
    "you vote no on mine",
    "you vote yes on yours",
    "i vote yes on mine",
    "i pay 30, you vote no on yours",
    "i pay 5, you pay 5",
    "i pay 30 if mine passes, you pay 1 unless mine passes",
  ]

  expect refused.filter(terms => {
    var trial = copy den
    trial.offer("ann", "crow", terms)
  }) == []
}

test "a computer withdraws just the offers that block one that it wants" {
  var den = Den("ann crow bob cat dan", any_moods())
  expect not den.offer("bob", "crow", "i pay 1, you vote no on ann's")
  expect den.offer("bob", "crow", "i pay 1")
  expect not den.receive("ann").contains("Dropped")

  expect den.offer("bob", "crow", "i pay 29, you vote no on ann's")
  expect den.receive("ann") == "Dropped by crow (crow 1).\n"
  expect den.send("dan", "sign crow 1").contains("\nSigned (crow 1): crow pays ")
  expect not den.offer("ann", "crow", "you vote yes on mine if you get {everything}")
}

test "a computer's yes can be bought" {
  var den = Den("ann crow jay magpie raven", any_moods())
  expect den.offer("ann", "jay", "i pay 20 if mine passes, you vote yes on mine if you get diamond")
  expect den.offer("ann", "raven", "i pay 7, you vote yes on mine if you get ruby emerald pearl")
  _ = den.send("ann", "ready")
  _ = den.send("ann", "propose jay diamond, raven ruby emerald pearl, me sapphire opal topaz")
  expect den.send("ann", "vote yes").contains("For: ann, jay and raven. Against: crow and magpie.")
}

test "a computer's no can be bought" {
  var den = Den("crow jay ann magpie raven", any_moods())
  expect den.offer("ann", "jay", "i pay 30, you vote no on crow's")
  expect den.send("ann", "ready").contains("\ncrow proposes:\n")
  den.run_out()
  expect den.ending().polls[0].ballots[1] == :no
}

test "a computer pays for a yes on its own proposal, but not too much, and not twice" {
  var den = Den("crow ann bob cat dan", any_moods())
  expect not den.offer("ann", "crow", "you pay 30, i vote yes on yours")
  expect not den.offer("ann", "crow", "you pay 1, i vote yes on yours if i get {everything}")
  expect not den.offer("ann", "crow", "you pay 29, i pay 30 if yours passes")
  expect not den.offer("ann", "crow", "i pay 1, i vote no on yours")
  expect den.offer("ann", "crow", "you pay 10, i vote yes on yours")
  expect not den.offer("ann", "crow", "you pay 1, i vote yes on yours")
  expect den.offer("bob", "crow", "i vote yes on yours if i get ruby")
  den.time_out()
  expect den.view("ann").stage == :voting(Split { owners: [0, 2, 0, 0, 0, 0, 0] })
}

test "a computer's limit for a yes covers a price that's split in two" {
  var den = Den.after_auto("ann")
  yes = "if yours passes, i vote yes on yours"
  expect not den.offer("bob", "ann", "you pay 15, you pay 15 {yes} if i get sapphire")
  expect not den.offer("bob", "ann", "you pay 13, you pay 13 {yes}")
  expect den.offer("bob", "ann", "you pay 12, you pay 13 {yes}")
}

test "however the price of a yes is split, a computer pays it just if it's within its limit" (
  seed: Int,
) {
  var rng = random.new(seed)
  for round, author in ["ann", "bob", "cat", "dan"] {
    var den = Den.after_auto(author, rng.sample(Jewel.all, round))
    is_late = rng.chance(0.5)
    left = cheapest_first(den.view(author))
    limit = (worth_to(den.view(author), left) * if is_late { 40 } else { 25 }).ceil_div(100)
    for _ in 0..10 {
      jewels = rng.sample(left, rng.below(3))
      conditions = ["", "if yours passes", "unless mine passes"].map(each => "{each}")
        + jewels.map(jewel => "if i get {jewel.name}")
      wanted = if jewels.is_empty() {
        ""
      } else {
        "if i get {jewels.map(each => each.name).join(" ")}"
      }

      var terms = "i vote yes on yours {wanted}", coins = 0
      for _ in 0..rng.between(1, 3) {
        amount = rng.between(4, 10)
        terms.add(", you pay {amount} {conditions[rng.below(conditions.size)]}")
        coins += amount
      }

      if rng.chance(0.3) {
        terms.add(", i pay 3")
        coins -= 3
      }

      // Only another computer can make it an offer after the bargaining, so this asks it directly.
      var trial = copy den.gang
      _ = trial.play(4, :act(:offer(author, terms)), Clock.monotonic())
      var buyer = Computer { view: game_of(trial).view(round), mood: 128, computers: [round] }
      if is_late { buyer.view.stage = :proposing }
      is_signed = buyer.steps(:answer_offer).last() is some(:sign(_, _))
      expect is_signed == (worth_to(buyer.view, jewels) + coins <= limit)
    }
  }
}

test "a computer pays nothing for a yes on a proposal that can't pass, or can't gain it anything" {
  var den = Den(five_people)
  while den.view("dan").author < 3 { den.time_out() }
  (terms, is_usable) = each(
    ("i pay 1", true),
    ("you vote no on yours", false),
    ("i pay 30 unless yours passes", false),
  )
  for name in ["ann", "bob", "cat"] {
    den.all_send(name, "offer dan {terms}")
    den.all_send("dan", "sign {name} 1")
  }

  den.all_send("dan", "auto")
  expect den.offer("eve", "dan", "you pay 1, i vote yes on yours") == is_usable
}

test "a computer takes no bet on its own proposal, even with a yes that it would never use" {
  var den = Den.after_auto("ann")
  expect not den.offer(
    "bob",
    "ann",
    "i pay 1, you pay 29 if yours passes, i pay 29 if you get topaz",
  )
  bet = "you pay 20 if yours passes, i pay 20 if you get topaz"
  expect not den.offer("bob", "ann", "{bet}, i vote yes on yours if i get {everything}")
  expect not den.offer("bob", "ann", "{bet}, i vote yes on yours if i get diamond")

  // This costs only 14 if bob gets the topaz, but 30 if it passes without him.
  rebate = "you pay 30 if yours passes, i pay 20 if i get topaz"
  expect not den.offer("bob", "ann", "{rebate}, i vote yes on yours if i get topaz")
}

test "a computer counts the coins that it's paid outright, but none that depend on a jewel" {
  var den = Den.after_auto("ann")
  expect den.offer("bob", "ann", "i pay 10, you pay 5 if yours passes")
  expect not den.offer("cat", "ann", "i pay 6 if i get ruby, you pay 5 if i get ruby")
}

test "with no vote that it can use, a computer signs nothing that could lose it a coin" (
  seed: Int,
) {
  var rng = random.new(seed)
  den = Den.after_auto("ann")
  useless = [
    Promise { author: 0, vote: :yes, gifts: gifts_to(1, [:diamond, Jewel.all[rng.between(1, 6)]]) },
    Promise { author: 1, vote: :yes },
    Promise { author: 1, vote: :no },
  ]
  endings = [Outcome {}] + seats.flat_map(author => {
    seats.map(owner => Outcome { author, split: gifts_to(owner, [:topaz]) })
  })

  for _ in 0..50 {
    stakes = List.filled_by(3, _ => {
      random_payment(
        edit rng,
        15,
        seats[..2],
        [:topaz],
        chance_certain: 0.2,
        chance_on_proposal: 0.5,
      )
    })

    given = Pledge { payments: stakes[..2], promises: rng.sample(useless, rng.below(2)) }
    asked = Pledge { payments: stakes[2..] }
    var trial = copy den
    expect trial.try_step(1, :offer(0, given, asked))
    expect if trial.view("bob").deals.any(deal => deal.is_signed()) {
      endings.all(ending => given.cost(ending) >= asked.cost(ending))
    }
  }
}
