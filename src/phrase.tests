import random
import ./wording

const names: List<Text> = ["ann", "bob", "cat", "dan", "eve"]

fn cat() -> Speaker { Speaker { names, seat: 2 } }

test "each jewel goes to the last thief named" {
  text = each("me ruby opal, bob topaz", "i get ruby and opal,bob gets topaz")
  expect cat().split(text) == Split { owners: [none, 2, none, none, 2, none, 1] }
}

test "a jewel needs one owner, who is in the gang" {
  text = each("ruby me", "me ruby bob ruby", "me ruby ruby", "zed ruby", "me rubies")
  expect cat().split(text) fails Mistake { .. }
}

test "an attempt to share a jewel is refused, in a proposal and in a deal" {
  expect cat().split("me opal, ann and bob ruby") fails Mistake { .. }
  expect cat_to_dan("i vote yes on ann's if you and i get ruby and opal") fails Mistake { .. }
}

test "a list is read just when each thief that it names is given a jewel" (seed: Int) {
  var rng = random.new(seed), left = copy Jewel.all[..]
  rng.shuffle(edit left)
  var text = "", meant = Split {}, is_clear = true
  for _ in 0..rng.between(1, 5) {
    seat: Seat = rng.below(5)
    share = left.split_off(max(left.size - rng.below(4), 0))
    text.add(if seat == 2 and rng.chance(0.5) { "me" } else { names[seat] })
    text.add(if rng.chance(0.5) { " gets " } else { " " })
    text.add(share.map(jewel => jewel.name).join(if rng.chance(0.5) { " and " } else { " " }))
    text.add([", ", " and ", " "][rng.below(3)])
    for jewel in share { meant.owners[Int(jewel)] = seat }
    if share.is_empty() { is_clear = false }
  }

  if is_clear {
    expect cat().split(text) == meant
  } else {
    expect cat().split(text) fails Mistake { .. }
  }
}

fn cat_to_dan(text: Str) -> Offer { Speaker { ..cat(), addressee: 3 }.offer(text) }

test "each term goes to the side of the thief that it binds" {
  gifts = Split { owners: [none, 3, none, none, 3, none, none] }
  condition = Condition { question: :owner(:ruby), answer: 0 }
  expect cat_to_dan(
    "i pay you 5 coins if ann gets ruby, you vote no on mine unless you get ruby and opal"
  )
    == Offer {
      maker: 2,
      taker: 3,
      given: Pledge { payments: [Payment { coins: 5, condition }] },
      asked: Pledge { promises: [Promise { author: 2, vote: :no, gifts, is_unless: true }] },
    }
}

test "an offer that's unclear is refused, and not guessed at" {
  text = each(
    "",
    "i pay",
    "i pay 0",
    "i pay 31",
    "i pay -1",
    "i pay 99999999999999999999",
    "i pay ann 5",
    "ann pays 5",
    "i pay 5,",
    "i pay 5 if",
    "i pay 5 when i get ruby",
    "i pay 5 if i get gold",
    "i pay 5 if i get ruby and opal",
    "i pay 5 and you vote yes on mine",
    "i vote yes",
    "i vote maybe on ann",
    "i vote yes on zed",
    "i vote yes on ann if",
    "i vote yes on ann if i",
    "i vote yes on ann if i get ruby and you get ruby",
    "i steal ruby",
  )
  expect cat_to_dan(text) fails Mistake { .. }
}

expect cat_to_dan("i pay 1,".repeat(7) + "i pay 1").given.payments.size == 8
expect cat_to_dan("i pay 1,".repeat(8) + "i pay 1") fails Mistake { .. }

test "terms read back as they were written out" (
  payment: Payment,
  promise: Promise,
  is_swapped: Bool,
) {
  paying = Pledge { payments: [payment] }

  // The words have no way to say "unless" of nothing.
  voting = Pledge {
    promises: [Promise { ..promise, is_unless: promise.is_unless and promise.gifts != Split {} }],
  }

  (given, asked) = if is_swapped { (voting, paying) } else { (paying, voting) }
  offer = Offer { maker: 2, taker: 3, given, asked }
  expect cat_to_dan(wording.terms(offer, names)) == offer
}
