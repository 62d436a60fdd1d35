// Computers take their turns at once, and give no secrets away.
import ./den { Den, everything }
import ./loot { Jewel }

test "the opening and look list the computers in turn order, and they're ready at once" {
  var den = Den("jay ann crow bob cat")
  opening = den.receive("ann")
  expect opening.contains("order: jay, ann, crow, bob, cat.\nComputers: jay, crow.\n\n== Round 1")
  expect opening.contains("\njay is ready.\n") and opening.ends_with("\ncrow is ready.\n")
  expect den.send("ann", "look").ends_with("\nComputers: jay, crow.\nWaiting for ann, bob, cat.\n")
}

test "a computer proposes and votes as soon as the bargaining is over" {
  var den = Den("crow jay ann magpie raven")
  if each(true, false) { den.time_out() }
  heard = den.send("ann", "ready")
  expect heard.contains("crow proposes:\n")
  expect heard.contains(
    "[1:00 left]\ncrow has voted.\njay has voted.\nmagpie has voted.\nraven has voted.\n"
  )
  expect den.view("ann").awaited == [2]
}

test "a lone player who has lost their vote still gets to bargain in each round" {
  var den = Den("ann crow jay magpie raven")
  _ = den.send("ann", "ready")
  _ = den.send("ann", "propose me {everything}")
  var heard = den.send("ann", "vote yes")
  expect heard.contains("ann's proposal fails, 1 for and 4 against.")
  while not den.gang.is_finished() {
    expect den.view("ann").stage == :bargaining and den.view("ann").awaited == [0]
    heard = den.send("ann", "ready")
  }

  expect heard.count("== The reckoning ==") == 1
}

test "computers deal with each other once the bargaining is over, and in silence" {
  var den = Den("crow jay ann magpie raven")
  _ = den.receive("ann")
  expect den.deals_between_computers().is_empty()
  expect den.send("ann", "ready").cut_text("\ncrow proposes:").0 == """
    ann is ready.
    The bargaining is over. crow is dividing the loot. [1:00 left]
    Dropped by crow (crow 1).
    Dropped by crow (crow 2).
    Dropped by jay (jay 1).
    """
  expect not den.deals_between_computers().is_empty()
  expect den.send("ann", "deals") == "You have no deals, and no open offers.\n"
}

test "nothing that computers do in round 1 depends on a person's values, or on later stakes" (
  seed: Int,
) {
  var rng = random.new(seed), order = computer_names[..4] + ["ann"]
  rng.shuffle(edit order)
  moods = rng.bytes(mood_count)
  lines: List<Text> = [
    "offer crow i pay {rng.between(1, 15)}, you vote no on {order[0]}'s",
    "offer jay i pay {rng.between(1, 15)}, you vote yes on {order[0]}'s if you get ruby opal",
    "offer {order[0]} you pay {rng.between(1, 15)}, i vote yes on yours if i get topaz",
    "sign {order[rng.below(5)]} 1",
    "ready",
    "propose me diamond emerald pearl, jay ruby opal, raven sapphire topaz",
    "vote {if rng.chance(0.5) { "yes" } else { "no" }}",
  ]

  var values = loot.draw_values(edit rng), losses = copy Jewel.all[..]
  var one = Den(order.join(" "), moods, values, losses)
  values[one.seat("ann")] = loot.draw_values(edit rng)[0]
  rng.shuffle(edit losses[1..])
  var other = Den(order.join(" "), moods, values, losses)
  for line in lines {
    for name in computer_names[..4] { expect one.view(name) == other.view(name) }
    _ = one.send("ann", line)
    _ = other.send("ann", line)
  }

  one.run_out()
  other.run_out()
  expect one.ending().polls[0] == other.ending().polls[0]
}

test "a computer answers 160 offers of eight terms, and then proposes and votes" {
  var den = Den("crow ann bob cat dan"), rng = random.new(each(0..3))
  names = den.names()
  for count in 0..40 {
    for name in names[1..] {
      terms = List.filled_by(8, at => {
        joint = if rng.chance(0.2) { "unless" } else { "if" }
        gifts = rng.sample(Jewel.all, 2).map(jewel => "{names[rng.below(5)]} gets {jewel.name}")
        match at {
          0 if count < 30 => "i pay 1 {joint} {gifts[0]}"
          1 if count % 3 == 0 => "you pay {rng.between(1, 3)} {joint} {gifts[0]}"
          2 => "you vote yes on yours {joint} {gifts[0]}"
          else => "i vote yes on yours {joint} {gifts.join(" ")}"
        }
      })

      _ = den.offer(name, "crow", terms.join(", "))
    }
  }

  for name in names[1..] { _ = den.send(name, "ready") }
  expect den.receive("ann").ends_with("\ncrow has voted.\n")
  expect den.view("ann").stage is :voting(split) and split.is_complete([])
  den.run_out()
  expect den.ending().outcome.author == 0
}
