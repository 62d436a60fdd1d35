// Writes out a deal's terms, in words that the offer command would read back.
import ./deals { Offer, Pledge }
import ./loot { Jewel }
import ./payment { Payment }
import ./promise { Promise }

// `names` is in the order of the seats.
pub fn terms(offer: Offer, names: [Text]) -> Text {
  given = pledge_terms(offer.given, names[offer.maker], names)
  asked = pledge_terms(offer.asked, names[offer.taker], names)
  (given + asked).join("; ")
}

fn pledge_terms(pledge: Pledge, name: Str, names: [Text]) -> List<Text> {
  payments = pledge.payments.map(each => "{name} {payment_term(each, names)}")
  payments + pledge.promises.map(each => "{name} {promise_term(each, names)}")
}

fn payment_term(payment: Payment, names: [Text]) -> Text {
  condition = payment.condition else return "pays {payment.coins}"
  name = names[condition.answer]
  fact = match condition.question {
    :owner(jewel) => "{name} gets {jewel.name}"
    :author => "{name}'s proposal passes"
  }

  "pays {payment.coins} {conjunction(condition.is_unless)} {fact}"
}

fn promise_term(promise: Promise, names: [Text]) -> Text {
  vote = "votes {promise.vote.name} on {names[promise.author]}'s proposal"
  gifts = Jewel.all.filter_map(jewel => {
    promise.gifts.owner(jewel).map(owner => "{names[owner]} gets {jewel.name}")
  })

  if gifts.is_empty() { return vote }
  "{vote} {conjunction(promise.is_unless)} {gifts.join(" and ")}"
}

fn conjunction(is_unless: Bool) -> Str {
  if is_unless { "unless" } else { "if" }
}
