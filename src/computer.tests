// What a computer proposes, and how it votes.
import ./den { Den, any_moods, cheapest_first, everything, worth_to }
import ./gang { mood_count }

test "a jewel in a computer's proposal can be bought, for more than it's worth" {
  var den = Den("crow ann bob cat raven", any_moods())
  den.all_send("bob cat", "offer crow i vote yes on yours")
  coins = each(4, 5, 30)
  expect den.offer("ann", "crow", "i pay {coins} if i get opal")
  expect den.await_proposal().owner(:opal) == if coins > 4 { 1 } else { 0 }
}

test "a jewel that's bought cheaply goes to an unbound voter instead, if one is needed" {
  (mood, voter) = each((u8(0), "raven"), (u8(255), "magpie"))
  var den = Den("crow ann jay magpie raven", [mood; mood_count])
  (coins, line) = each((5, "{voter}: opal, pearl\n"), (30, "ann: opal (worth"))
  expect den.offer("ann", "crow", "i pay {coins} if i get opal")
  expect den.send("ann", "ready").contains("\n  {line}")
}

test "a computer that has sold its cheap jewels still uses them for votes, and keeps its dearest" {
  var den = Den.after_auto("ann")
  expect den.offer(
    "bob",
    "ann",
    "i pay 5 if i get topaz, i pay 8 if i get ruby, i pay 10 if i get sapphire",
  )
  expect den.await_proposal().share(0) == [:diamond, :emerald, :opal]
}

test "a computer doesn't use a jewel for a vote if it's paid far more for it" {
  var den = Den.after_auto("ann")
  expect den.offer("bob", "ann", "i pay 30 if i get topaz")
  split = den.await_proposal()
  expect split.share(1) == [:topaz] and split.share(0) == [:diamond, :opal]
}

test "a computer that's offered a yes for all the loot that's left keeps some" {
  (author, round, coins) = each(("cat", 2, 0), ("cat", 2, 10), ("dan", 3, 0))
  for choice in 0..1 << 7 {
    lost = Jewel.all.filter(jewel => ((choice >> Int(jewel)) & 1) == 1)
    if lost.size != round { continue }
    var den = Den.after_auto(author, lost)
    left = cheapest_first(den.view(author)).map(jewel => jewel.name).join(" ")
    consolation = if coins > 0 { ", i pay {coins} unless yours passes" } else { "" }
    expect den.offer("eve", author, "i vote yes on yours if i get {left}{consolation}")
    kept = den.await_proposal().share(round)
    expect worth_to(den.view(author), kept) > coins
  }
}

test "a computer's yes is due only on its terms, and it votes before a person does" {
  var den = Den(each("ann crow jay magpie raven", "ann jay magpie raven crow"), any_moods())
  expect den.offer("ann", "crow", "you vote yes on mine if you get {everything}")
  _ = den.send("ann", "ready")
  expect den.send("ann", "propose me {everything}").count(" has voted.") == 4
  expect den.send("ann", "vote yes").contains("ann's proposal fails, 1 for and 4 against.")
}

test "an unbound computer counts what it's paid if a proposal fails" {
  var den = Den("ann bob cat dan crow", [0; mood_count])
  is_paid = each(false, true)
  if is_paid {
    expect den.offer("bob", "crow", "i pay 30 unless ann's passes")
  }

  den.time_out()
  _ = den.send("ann", "propose crow diamond, me {everything.trim_prefix("diamond")}")
  den.run_out()
  expect (den.ending().polls[0].ballots[4] == :no) == is_paid
}
