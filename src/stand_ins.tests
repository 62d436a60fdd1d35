// These tests type games against computers. Each person's client id is their seat.
import ./deals { Pledge }
import ./den { Den, any_moods, birds, cheapest_first, everything, five_people, pledge_by, worth_to }
import ./loot { Jewel, Outcome, Split, gifts_to }
import ./payment { random_payment }
import ./promise { Promise }

test "the opening and look list the computers in turn order, and they're ready at once" {
  var den = Den("jay ann crow bob cat")
  opening = den.receive("ann")
  expect opening.contains("order: jay, ann, crow, bob, cat.\nComputers: jay, crow.\n\n== Round 1")
  expect opening.contains("\njay is ready.\n") and opening.ends_with("\ncrow is ready.\n")
  expect den.send("ann", "look").ends_with("\nComputers: jay, crow.\nWaiting for ann, bob, cat.\n")
}

test "a computer proposes and votes as soon as the bargaining is over" {
  var den = Den("crow jay ann magpie raven")
  if each(true, false) { den.time_out() }
  heard = den.send("ann", "ready")
  expect heard.contains("crow proposes:\n")
  expect heard.contains(
    "[1:00 left]\ncrow has voted.\njay has voted.\nmagpie has voted.\nraven has voted.\n"
  )
  expect den.view("ann").awaited == [2]
}

test "a lone player who has lost their vote still gets to bargain in each round" {
  var den = Den("ann crow jay magpie raven")
  _ = den.send("ann", "ready")
  _ = den.send("ann", "propose me {everything}")
  var heard = den.send("ann", "vote yes")
  expect heard.contains("ann's proposal fails, 1 for and 4 against.")
  while not den.gang.is_finished() {
    expect den.view("ann").stage == :bargaining and den.view("ann").awaited == [0]
    heard = den.send("ann", "ready")
  }

  expect heard.count("== The reckoning ==") == 1
}

test "a computer signs any offer that only pays it" {
  var den = Den(each("ann crow jay magpie raven", "crow ann jay magpie raven"), any_moods())
  for terms in ["i pay 1", "i pay 2 unless yours passes", "i pay 3 if jay gets opal, i pay 1"] {
    expect den.offer("ann", "crow", terms)
  }
}

test "a computer drops an offer that brings it nothing, or too little for what it asks" {
  var den = Den(each("ann crow jay magpie raven", "ann jay magpie raven crow"), any_moods())
  refused = [
    "you pay 1",
    "i pay 19, you vote yes on mine",
    "i pay 25 unless mine passes, you vote yes on mine",
    "i pay 30 if jay gets opal, you vote yes on mine",
    "i pay 30, you pay 11 if i get opal, you vote yes on mine",
    "you vote yes on mine unless you get {everything}",
    "you vote yes on mine if you get {everything}, you vote yes on mine if you get opal",
    "you vote yes on mine if you get {everything}, you pay 5",
    "you vote no on mine",
    "you vote yes on yours",
    "i vote yes on mine",
    "i pay 30, you vote no on yours",
    "i pay 5, you pay 5",
    "i pay 30 if mine passes, you pay 1 unless mine passes",
  ]

  expect refused.filter(terms => {
    var trial = copy den
    trial.offer("ann", "crow", terms)
  }) == []
}

test "a computer's yes can be bought" {
  var den = Den("ann crow jay magpie raven", any_moods())
  expect den.offer("ann", "jay", "i pay 20 if mine passes, you vote yes on mine if you get diamond")
  expect den.offer("ann", "raven", "i pay 7, you vote yes on mine if you get ruby emerald pearl")
  _ = den.send("ann", "ready")
  _ = den.send("ann", "propose jay diamond, raven ruby emerald pearl, me sapphire opal topaz")
  expect den.send("ann", "vote yes").contains("For: ann, jay and raven. Against: crow and magpie.")
}

test "a computer's no can be bought" {
  var den = Den("crow jay ann magpie raven", any_moods())
  expect den.offer("ann", "jay", "i pay 30, you vote no on crow's")
  expect den.send("ann", "ready").contains("\ncrow proposes:\n")
  den.run_out()
  expect den.ending().polls[0].ballots[1] == :no
}

test "a computer pays for a yes on its own proposal, but not too much, and not twice" {
  var den = Den("crow ann bob cat dan", any_moods())
  expect not den.offer("ann", "crow", "you pay 30, i vote yes on yours")
  expect not den.offer("ann", "crow", "you pay 1, i vote yes on yours if i get {everything}")
  expect not den.offer("ann", "crow", "you pay 29, i pay 30 if yours passes")
  expect not den.offer("ann", "crow", "i pay 1, i vote no on yours")
  expect den.offer("ann", "crow", "you pay 10, i vote yes on yours")
  expect not den.offer("ann", "crow", "you pay 1, i vote yes on yours")
  expect den.offer("bob", "crow", "i vote yes on yours if i get ruby")
  den.time_out()
  expect den.view("ann").stage == :voting(Split { owners: [0, 2, 0, 0, 0, 0, 0] })
}

test "before an author types anything, the computers have offered their votes, and are ready" {
  var den = Den("ann crow jay magpie raven", any_moods())
  opening = den.receive("ann")
  for name in birds[..4] {
    expect opening.contains("\n{name} offers: {name} votes yes on ann's proposal if {name} gets ")
    expect opening.contains("Type sign {name} 1, or drop {name} 1.\n{name} is ready.\n")
  }

  // The offers stay open until she proposes.
  _ = den.send("ann", "ready")
  expect den.send("ann", "sign jay 1").starts_with("Signed (jay 1): ")
}

test "a computer withdraws just the offers that block one that it wants" {
  var den = Den("ann crow bob cat dan", any_moods())
  expect not den.offer("bob", "crow", "i pay 1, you vote no on ann's")
  expect den.offer("bob", "crow", "i pay 1")
  expect not den.receive("ann").contains("Dropped")

  expect den.offer("bob", "crow", "i pay 29, you vote no on ann's")
  expect den.receive("ann") == "Dropped by crow (crow 1).\n"
  expect den.send("dan", "sign crow 1").contains("\nSigned (crow 1): crow pays ")
  expect not den.offer("ann", "crow", "you vote yes on mine if you get {everything}")
}

test "a computer bids for a person's yes, and for a no if its turn is next" {
  var den = Den("crow jay ann magpie raven", any_moods())
  opening = den.receive("ann")
  expect opening.contains(
    " unless crow's proposal passes; ann votes no on crow's proposal. Type sign jay 1"
  )
  expect den.send("ann", "sign crow 1")
    == "Signed (crow 1): ann votes yes on crow's proposal if ann gets opal and ann gets pearl.\n"
  expect den.send("ann", "ready").contains("\n  ann: opal, pearl (worth 11 to you)\n")
}

test "a computer frees its coins for a cheaper no, and doesn't pay one voter twice" {
  var den = Den("ann crow bob cat dan", [255; mood_count])
  expect den.offer("bob", "crow", "you pay 5, i vote no on ann's")
  expect den.receive("dan").ends_with("\nDropped by crow (crow 1).\n")
  expect not den.offer("bob", "crow", "you pay 5, i vote no on ann's")

  // Its own bid for cat's no is still open.
  expect not den.offer("cat", "crow", "you pay 16, i vote no on ann's")
  expect den.send("cat", "sign crow 1").starts_with("Signed (crow 1): crow pays 15 ")
}

test "computers deal with each other once the bargaining is over, and in silence" {
  var den = Den("crow jay ann magpie raven")
  _ = den.receive("ann")
  expect den.deals_between_computers().is_empty()
  expect den.send("ann", "ready").cut_text("\ncrow proposes:").0 == """
    ann is ready.
    The bargaining is over. crow is dividing the loot. [1:00 left]
    Dropped by crow (crow 1).
    Dropped by crow (crow 2).
    Dropped by jay (jay 1).
    """
  expect not den.deals_between_computers().is_empty()
  expect den.send("ann", "deals") == "You have no deals, and no open offers.\n"
}

test "nothing that computers do in round 1 depends on a person's values, or on later stakes" (
  seed: Int,
) {
  var rng = random.new(seed), order = birds[..4] + ["ann"]
  rng.shuffle(edit order)
  moods = rng.bytes(mood_count)
  lines: List<Text> = [
    "offer crow i pay {rng.between(1, 15)}, you vote no on {order[0]}'s",
    "offer jay i pay {rng.between(1, 15)}, you vote yes on {order[0]}'s if you get ruby opal",
    "offer {order[0]} you pay {rng.between(1, 15)}, i vote yes on yours if i get topaz",
    "sign {order[rng.below(5)]} 1",
    "ready",
    "propose me diamond emerald pearl, jay ruby opal, raven sapphire topaz",
    "vote {if rng.chance(0.5) { "yes" } else { "no" }}",
  ]

  var values = loot.draw_values(edit rng), losses = copy Jewel.all[..]
  var one = Den(order.join(" "), moods, values, losses)
  values[one.seat("ann")] = loot.draw_values(edit rng)[0]
  rng.shuffle(edit losses[1..])
  var other = Den(order.join(" "), moods, values, losses)
  for line in lines {
    for name in birds[..4] { expect one.view(name) == other.view(name) }
    _ = one.send("ann", line)
    _ = other.send("ann", line)
  }

  one.run_out()
  other.run_out()
  expect one.ending().polls[0] == other.ending().polls[0]
}

test "a computer answers 160 offers of eight terms, and then proposes and votes" {
  var den = Den("crow ann bob cat dan"), rng = random.new(each(0..3))
  names = den.names()
  for count in 0..40 {
    for name in names[1..] {
      terms = List.filled_by(8, at => {
        joint = if rng.chance(0.2) { "unless" } else { "if" }
        gifts = rng.sample(Jewel.all, 2).map(jewel => "{names[rng.below(5)]} gets {jewel.name}")
        match at {
          0 if count < 30 => "i pay 1 {joint} {gifts[0]}"
          1 if count % 3 == 0 => "you pay {rng.between(1, 3)} {joint} {gifts[0]}"
          2 => "you vote yes on yours {joint} {gifts[0]}"
          else => "i vote yes on yours {joint} {gifts.join(" ")}"
        }
      })

      _ = den.offer(name, "crow", terms.join(", "))
    }
  }

  for name in names[1..] { _ = den.send(name, "ready") }
  expect den.receive("ann").ends_with("\ncrow has voted.\n")
  expect den.view("ann").stage is :voting(split) and split.is_complete([])
  den.run_out()
  expect den.ending().outcome.author == 0
}

test "a computer's limit for a yes covers a price that's split in two" {
  var den = Den.after_auto("ann")
  yes = "if yours passes, i vote yes on yours"
  expect not den.offer("bob", "ann", "you pay 15, you pay 15 {yes} if i get sapphire")
  expect not den.offer("bob", "ann", "you pay 13, you pay 13 {yes}")
  expect den.offer("bob", "ann", "you pay 12, you pay 13 {yes}")
}

test "however the price of a yes is split, a computer pays it just if it's within its limit" (
  seed: Int,
) {
  var rng = random.new(seed)
  for round, author in ["ann", "bob", "cat", "dan"] {
    var den = Den.after_auto(author, rng.sample(Jewel.all, round))
    is_late = rng.chance(0.5)
    left = cheapest_first(den.view(author))
    limit = (worth_to(den.view(author), left) * if is_late { 40 } else { 25 }).ceil_div(100)
    for _ in 0..10 {
      jewels = rng.sample(left, rng.below(3))
      conditions = ["", "if yours passes", "unless mine passes"].map(each => "{each}")
        + jewels.map(jewel => "if i get {jewel.name}")
      wanted = if jewels.is_empty() {
        ""
      } else {
        "if i get {jewels.map(each => each.name).join(" ")}"
      }

      var terms = "i vote yes on yours {wanted}", coins = 0
      for _ in 0..rng.between(1, 3) {
        amount = rng.between(4, 10)
        terms.add(", you pay {amount} {conditions[rng.below(conditions.size)]}")
        coins += amount
      }

      if rng.chance(0.3) {
        terms.add(", i pay 3")
        coins -= 3
      }

      // Only another computer can make it an offer after the bargaining, so this asks it directly.
      var gang = copy den.gang
      _ = gang.play(4, :act(:offer(author, terms)), Clock.monotonic())
      var buyer = gang.computer_in(round)
      if is_late { buyer.view.stage = :proposing }
      is_signed = buyer.steps(:answer_offer).last() is some(:sign(_, _))
      expect is_signed == (worth_to(buyer.view, jewels) + coins <= limit)
    }
  }
}

test "a computer takes no bet on its own proposal, even with a yes that it would never use" {
  var den = Den.after_auto("ann")
  expect not den.offer(
    "bob",
    "ann",
    "i pay 1, you pay 29 if yours passes, i pay 29 if you get topaz",
  )
  bet = "you pay 20 if yours passes, i pay 20 if you get topaz"
  expect not den.offer("bob", "ann", "{bet}, i vote yes on yours if i get {everything}")
  expect not den.offer("bob", "ann", "{bet}, i vote yes on yours if i get diamond")

  // This costs only 14 if bob gets the topaz, but 30 if it passes without him.
  rebate = "you pay 30 if yours passes, i pay 20 if i get topaz"
  expect not den.offer("bob", "ann", "{rebate}, i vote yes on yours if i get topaz")
}

test "a computer counts the coins that it's paid outright, but none that depend on a jewel" {
  var den = Den.after_auto("ann")
  expect den.offer("bob", "ann", "i pay 10, you pay 5 if yours passes")
  expect not den.offer("cat", "ann", "i pay 6 if i get ruby, you pay 5 if i get ruby")
}

test "a computer pays nothing for a yes on a proposal that can't pass, or can't gain it anything" {
  var den = Den(five_people)
  while den.view("dan").author < 3 { den.time_out() }
  (terms, is_usable) = each(
    ("i pay 1", true),
    ("you vote no on yours", false),
    ("i pay 30 unless yours passes", false),
  )
  for name in ["ann", "bob", "cat"] {
    den.all_send(name, "offer dan {terms}")
    den.all_send("dan", "sign {name} 1")
  }

  den.all_send("dan", "auto")
  expect den.offer("eve", "dan", "you pay 1, i vote yes on yours") == is_usable
}

test "with no vote that it can use, a computer signs nothing that could lose it a coin" (
  seed: Int,
) {
  var rng = random.new(seed)
  den = Den.after_auto("ann")
  useless = [
    Promise { author: 0, vote: :yes, gifts: gifts_to(1, [:diamond, Jewel.all[rng.between(1, 6)]]) },
    Promise { author: 1, vote: :yes },
    Promise { author: 1, vote: :no },
  ]
  endings = [Outcome {}] + seats.flat_map(author => {
    seats.map(owner => Outcome { author, split: gifts_to(owner, [:topaz]) })
  })

  for _ in 0..50 {
    stakes = List.filled_by(3, _ => {
      random_payment(
        edit rng,
        15,
        seats[..2],
        [:topaz],
        chance_certain: 0.2,
        chance_on_proposal: 0.5,
      )
    })

    given = Pledge { payments: stakes[..2], promises: rng.sample(useless, rng.below(2)) }
    asked = Pledge { payments: stakes[2..] }
    var trial = copy den
    expect trial.try_step(1, :offer(0, given, asked))
    expect if trial.view("bob").deals.any(deal => deal.is_signed()) {
      endings.all(ending => given.cost(ending) >= asked.cost(ending))
    }
  }
}

const no_such_offer = "Error: There's no such offer open to you. Type deals to list them.\n"

test "a computer that's offered a no for less than its bid withdraws the bid, and signs" {
  var den = Den.after_auto("bob")
  den.skip_news()
  price = each("you pay 5 unless ann's passes, ", "")
  heard = den.send("eve", "offer bob {price}i vote no on ann's")
  expect heard.contains("\nDropped by bob (bob 1).\nSigned (bob 2): ")
  expect den.send("eve", "sign bob 1") == no_such_offer
  expect den.send("dan", "sign bob 1").starts_with("Signed (bob 1): ")
}

test "a computer that has enough noes still signs one that undercuts its open bid" {
  var den = Den.after_auto("cat", lost: [:topaz])
  expect den.receive("eve").contains("; eve votes no on bob's proposal. Type sign cat 1,")
  expect den.offer("dan", "cat", "i vote no on bob's")
  expect den.send("eve", "offer cat you pay 1, i vote no on bob's")
    .contains("\nDropped by cat (cat 1).\nSigned (cat 2): ")
}

test "a computer signs a no at any price up to its open bid, and never pays for it twice" (
  seed: Int,
) {
  var rng = random.new(seed)
  (round, order, author) =
    each((0, "ann crow bob cat dan", "ann"), (1, "ann bob crow cat dan", "bob"))
  var den = Den(order, rng.bytes(mood_count))
  while den.view("ann").author < round { den.time_out() }
  no = Promise { author: round, vote: :no }
  for name in rng.sample(den.names()[round + 2..], 3) {
    bid = den.view(name).deals.first_where(deal => not deal.is_signed())
    coins = rng.between(-2, 15)
    condition = if rng.chance(0.5) { "unless {author}'s passes" } else { "" }
    var terms = "i vote no on {author}'s"
    if coins < 0 { terms.add(", i pay {-coins}") }
    if coins > 0 { terms.add(", you pay {coins} {condition}") }
    is_signed = den.offer(name, "crow", terms)
    if bid is some(deal) {
      expect is_signed == (coins <= deal.offer.given.cost(Outcome {}))
      expect (den.send(name, "sign crow {deal.number}") == no_such_offer) == is_signed
      expect den.view(name).deals.count(each => pledge_by(den.seat(name), each).promises.has(no))
        == 1
    }
  }
}
