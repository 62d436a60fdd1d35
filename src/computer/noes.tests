import random
import ../den { Den, pledge_by }
import ../gang { mood_count }

const no_such_offer = "Error: There's no such offer open to you. Type deals to list them.\n"

test "a computer that's offered a no for less than its bid withdraws the bid, and signs" {
  var den = Den.after_auto("bob")
  den.skip_news()
  price = each("you pay 5 unless ann's passes, ", "")
  heard = den.send("eve", "offer bob {price}i vote no on ann's")
  expect heard.contains("\nDropped by bob (bob 1).\nSigned (bob 2): ")
  expect den.send("eve", "sign bob 1") == no_such_offer
  expect den.send("dan", "sign bob 1").starts_with("Signed (bob 1): ")
}

test "a computer frees its coins for a cheaper no, and doesn't pay one voter twice" {
  var den = Den("ann crow bob cat dan", [255; mood_count])
  expect den.offer("bob", "crow", "you pay 5, i vote no on ann's")
  expect den.receive("dan").ends_with("\nDropped by crow (crow 1).\n")
  expect not den.offer("bob", "crow", "you pay 5, i vote no on ann's")

  // Its own bid for cat's no is still open.
  expect not den.offer("cat", "crow", "you pay 16, i vote no on ann's")
  expect den.send("cat", "sign crow 1").starts_with("Signed (crow 1): crow pays 15 ")
}

test "a computer that has enough noes still signs one that undercuts its open bid" {
  var den = Den.after_auto("cat", lost: [:topaz])
  expect den.receive("eve").contains("; eve votes no on bob's proposal. Type sign cat 1,")
  expect den.offer("dan", "cat", "i vote no on bob's")
  expect den.send("eve", "offer cat you pay 1, i vote no on bob's")
    .contains("\nDropped by cat (cat 1).\nSigned (cat 2): ")
}

test "a computer signs a no at any price up to its open bid, and never pays for it twice" (
  seed: Int,
) {
  var rng = random.new(seed)
  (round, order, author) =
    each((0, "ann crow bob cat dan", "ann"), (1, "ann bob crow cat dan", "bob"))
  var den = Den(order, rng.bytes(mood_count))
  while den.view("ann").author < round { den.time_out() }
  no = Promise { author: round, vote: :no }
  for name in rng.sample(den.names()[round + 2..], 3) {
    bid = den.view(name).deals.first_where(deal => not deal.is_signed())
    coins = rng.between(-2, 15)
    condition = if rng.chance(0.5) { "unless {author}'s passes" } else { "" }
    var terms = "i vote no on {author}'s"
    if coins < 0 { terms.add(", i pay {-coins}") }
    if coins > 0 { terms.add(", you pay {coins} {condition}") }
    is_signed = den.offer(name, "crow", terms)
    if bid is some(deal) {
      expect is_signed == (coins <= deal.offer.given.cost(Outcome {}))
      expect (den.send(name, "sign crow {deal.number}") == no_such_offer) == is_signed
      expect den.view(name).deals.count(each => pledge_by(den.seat(name), each).promises.has(no))
        == 1
    }
  }
}
