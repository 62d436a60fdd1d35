// The book of deals, which refuses any that its signers might be unable to keep.
//
// An offer binds its maker for as long as it's open. So a thief is only ever refused because of
// their own deals, and a refusal says nothing about anyone else's.
part secrecy/book

import ./loot { Jewel, Outcome, Outlook, Seat, Split, Vote, jewel_count, thief_count }
import ./payment { Payment, can_happen, purse }
import ./promise { Promise }

// The most signed deals and open offers that one thief can have made.
pub const max_deals = 40

pub type Objection =
  | with_yourself
  | too_many_deals
  | no_such_offer
  | jewel_is_lost(Jewel)
  | jewel_will_be_lost(jewel: Jewel, author: Seat)
  | too_many_jewels(author: Seat, most: Int)
  | already_rejected(author: Seat)
  | will_have_no_vote(voter: Seat, author: Seat)
  | could_vote_both_ways(voter: Seat, author: Seat)
  | could_owe(payer: Seat, coins: Int)

// One signer's side of a deal. The payments go to the other signer.
pub data Pledge { payments: List<Payment> = [], promises: List<Promise> = [] }

pub fn Pledge.cost(self, outcome: Outcome) -> Int {
  claim never panics
  claim result == @payments.sum(each => each.cost(outcome)) and result >= 0

  @payments.sum(each => each.cost(outcome))
}

pub fn Pledge.calls_for(self, vote: Vote, author: Seat, proposal: Split) -> Bool {
  claim result == any each in @promises { each.vote == vote and each.is_due(author, proposal) }

  @promises.any(each => each.vote == vote and each.is_due(author, proposal))
}

fn Pledge.has_term_on(self, side: Vote, author: Seat) -> Bool {
  @promises.any(each => each.author == author and each.vote == side)
    or @payments.any(each => each.side(author) == side)
}

pub data Offer { maker: Seat, taker: Seat, given: Pledge, asked: Pledge }

pub fn Offer.involves(self, seat: Seat) -> Bool { seat == @maker or seat == @taker }

pub fn Offer.partner_of(self, seat: Seat) -> Seat {
  if seat == @maker { @taker } else { @maker }
}

// Whether this is for the author's proposal or against it. With terms on both sides, it's neither.
pub fn Offer.side(self, author: Seat) -> Vote? {
  is_for = @given.has_term_on(:yes, author) or @asked.has_term_on(:yes, author)
  is_against = @given.has_term_on(:no, author) or @asked.has_term_on(:no, author)
  if is_for == is_against { none } else if is_for { :yes } else { :no }
}

pub spec fn Offer.has_no_empty_vote(self, outlook: Outlook) -> Bool {
  (every each in @given.promises { each.can_be_met(outlook) })
    and every each in @asked.promises { each.can_be_met(outlook) }
}

// Each pair of thieves numbers its own deals, since a gap in a shared count would give others away.
// `signed_in` is the round, counting from 0, and is none while the offer is open.
pub data Deal { offer: Offer, number: Int, signed_in: Seat? = none }

pub fn Deal.is_signed(self) -> Bool { @signed_in is not none }

// What this deal holds a thief to.
fn Deal.pledge_of(self, seat: Seat) -> Pledge {
  if seat == @offer.maker { return @offer.given }
  if seat == @offer.taker and @is_signed() { @offer.asked } else { Pledge {} }
}

// The coins that a thief pays under this deal, if the game ends in this way.
pub fn Deal.takes_from(self, seat: Seat, outcome: Outcome) -> Int {
  claim if @is_signed() and seat == @offer.maker { result == @offer.given.cost(outcome) }
  claim if @is_signed() and seat == @offer.taker and seat != @offer.maker {
    result == @offer.asked.cost(outcome)
  }

  claim if not (@is_signed() and @offer.involves(seat)) { result == 0 }

  if not @is_signed() { return 0 }
  @pledge_of(seat).cost(outcome)
}

// The coins that a thief is paid under this deal, which are those that the other signer pays.
pub fn Deal.pays_to(self, seat: Seat, outcome: Outcome) -> Int {
  claim if @is_signed() and @offer.maker != @offer.taker {
    (if seat == @offer.maker { result == @offer.asked.cost(outcome) })
      and (if seat == @offer.taker { result == @offer.given.cost(outcome) })
  }

  claim if not (@is_signed() and @offer.involves(seat)) { result == 0 }

  if seat == @offer.maker { return @takes_from(@offer.taker, outcome) }
  if seat == @offer.taker { @takes_from(@offer.maker, outcome) } else { 0 }
}

pub type Book {
  pub readonly deals: List<Deal> = [],
  offers_made: [[Int; thief_count]; thief_count] = [[0; thief_count]; thief_count],
}
  // With the claim on `offer`, this means that a pair never uses a number again.
  claim every method {
    every one: Seat, other: Seat {
      @last_number(one, other) >= (old self).last_number(one, other)
    }
  }

spec fn Book.last_number(self, one: Seat, other: Seat) -> Int {
  @offers_made[one][other] + @offers_made[other][one]
}

pub fn Book.new() -> Book {
  claim result.deals.is_empty()

  Book {}
}

pub spec fn Book.owed_by(self, seat: Seat, outcome: Outcome) -> Int {
  @deals.sum(deal => deal.pledge_of(seat).cost(outcome))
}

pub fn Book.binds(self, seat: Seat, vote: Vote, author: Seat, proposal: Split) -> Bool {
  // Both sides of a signed deal count.
  claim every deal in @deals {
    if deal.is_signed() and deal.offer.maker != deal.offer.taker {
      (if seat == deal.offer.maker and deal.offer.given.calls_for(vote, author, proposal) {
        result
      })
        and (if seat == deal.offer.taker and deal.offer.asked.calls_for(vote, author, proposal) {
          result
        })
    }
  }

  // Nobody is bound by a term that they neither offered nor signed.
  claim if result {
    any deal in @deals {
      (seat == deal.offer.maker and deal.offer.given.calls_for(vote, author, proposal))
        or (seat == deal.offer.taker
          and deal.is_signed()
          and deal.offer.asked.calls_for(vote, author, proposal))
    }
  }

  @deals.any(deal => deal.pledge_of(seat).calls_for(vote, author, proposal))
}

// Paying up never costs more than the book allowed for.
pub proof fn settling_is_covered(book: Book, seat: Seat, outcome: Outcome) {
  claim book.signed().sum(deal => deal.takes_from(seat, outcome)) <= book.owed_by(seat, outcome)
  claim book.signed().sum(deal => deal.pays_to(seat, outcome)) >= 0
}

// However the game goes on from here, everyone can keep all of their deals.
pub spec fn Book.can_be_kept(self, outlook: Outlook) -> Bool {
  (every seat: Seat, outcome: Outcome {
    if can_happen(outcome, outlook) { @owed_by(seat, outcome) <= purse }
  })
    and every seat: Seat, author: Seat, proposal: Split {
      if proposal.leaves_out(outlook.gone_if(author)) {
        not (@binds(seat, :yes, author, proposal) and @binds(seat, :no, author, proposal))
      }
    }
}

pub fn Book.signed(self) -> List<Deal> { @deals.filter(deal => deal.is_signed()) }

pub fn Book.seen_by(self, seat: Seat) -> List<Deal> {
  @deals.filter(deal => deal.offer.involves(seat))
}

pub fn Book.offer(edit self, offer: Offer, outlook: Outlook) -> Deal fails Objection {
  claim if (old self).can_be_kept(outlook) { @can_be_kept(outlook) }
  claim if succeeds {
    @deals == old @deals + [result] and result.offer == offer and not result.is_signed()
  } else {
    self == old self
  }

  claim if succeeds { offer.has_no_empty_vote(outlook) }

  // Its number is new, or it could be swapped for an offer that's about to be signed.
  claim if succeeds {
    (old self).last_number(offer.maker, offer.taker) < result.number
      and result.number <= @last_number(offer.maker, offer.taker)
  }

  Offer { maker, taker, .. } = offer
  if maker == taker { fail Objection.with_yourself }
  if @deals.count(deal => deal.offer.maker == maker) >= max_deals { fail Objection.too_many_deals }
  check_is_current(offer.given, maker, outlook.lost)
  check_is_current(offer.asked, taker, outlook.lost)
  check_can_be_met(offer.given.promises, outlook)
  check_can_be_met(offer.asked.promises, outlook)

  // The taker's other deals are secret, so their side is weighed alone until they sign.
  Book {}.check_can_add(taker, offer.asked, outlook)
  @check_can_add(maker, offer.given, outlook)

  @offers_made[maker][taker] += 1
  deal = Deal { offer, number: @offers_made[maker][taker] + @offers_made[taker][maker] }
  @deals.push(deal)
  deal
}

pub fn Book.sign(
  edit self,
  taker: Seat,
  maker: Seat,
  number: Int,
  round: Seat,
  outlook: Outlook,
) -> Deal fails Objection {
  claim if (old self).can_be_kept(outlook) { @can_be_kept(outlook) }
  claim if succeeds {
    result.offer.taker == taker and result.offer.maker == maker
  } else {
    self == old self
  }

  // Just the offer that was named is signed, with the terms that it had.
  claim if succeeds {
    result.number == number and any at, open in old @deals {
      not open.is_signed()
        and result == Deal { ..open, signed_in: round }
        and @deals == (old @deals).with_item_at(at, result)
    }
  }

  at = @find_open(taker, maker, number)
  if @deals[at].offer.taker != taker { fail Objection.no_such_offer }
  @check_can_add(taker, @deals[at].offer.asked, outlook)
  @deals[at].signed_in = round
  @deals[at]
}

// Withdraws or declines an open offer.
pub fn Book.drop(edit self, seat: Seat, other: Seat, number: Int) -> Deal fails Objection {
  claim every outlook: Outlook {
    if (old self).can_be_kept(outlook) { @can_be_kept(outlook) }
  }

  // The offer that was named is gone, so it can't be signed, and no other is.
  claim if succeeds {
    result.offer.involves(seat)
      and result.offer.involves(other)
      and result.number == number
      and not result.is_signed()
      and any at, open in old @deals { open == result and @deals == (old @deals).without(at) }
  } else {
    self == old self
  }

  claim every outsider: Seat {
    if outsider != seat and outsider != other { @seen_by(outsider) == (old self).seen_by(outsider) }
  }

  @deals.remove(@find_open(seat, other, number))
}

pub spec fn Book.without_open_offers(self) -> Book { Book { ..self, deals: @signed() } }

pub fn Book.drop_open_offers(edit self) {
  claim self == (old self).without_open_offers()
  claim every outlook: Outlook {
    if (old self).can_be_kept(outlook) { @can_be_kept(outlook) }
  }

  @deals.retain(deal => deal.is_signed())
}

fn Book.find_open(self, seat: Seat, other: Seat, number: Int) -> Size {
  if seat == other { fail Objection.with_yourself }
  @deals.find_where(deal => {
    deal.offer.involves(seat)
      and deal.offer.involves(other)
      and deal.number == number
      and not deal.is_signed()
  }) else fail Objection.no_such_offer
}

// Fails unless the thief could keep this pledge along with all of their others.
fn Book.check_can_add(self, seat: Seat, added: Pledge, outlook: Outlook) {
  claim every outcome: Outcome {
    if succeeds and can_happen(outcome, outlook) {
      @owed_by(seat, outcome) + added.cost(outcome) <= purse
    }
  }

  claim every author: Seat, proposal: Split, vote: Vote, other: Vote {
    if succeeds
        and proposal.leaves_out(outlook.gone_if(author))
        and added.calls_for(vote, author, proposal)
        and other != vote {
      not added.calls_for(other, author, proposal) and not @binds(seat, other, author, proposal)
    }
  }

  promises = @deals.flat_map(deal => deal.pledge_of(seat).promises) + added.promises
  if first_clash(added.promises, promises, outlook) is some(clash) {
    fail Objection.could_vote_both_ways(seat, clash.author)
  }

  payments = @deals.flat_map(deal => deal.pledge_of(seat).payments) + added.payments
  most = payment.worst_case(payments, outlook)
  prove every outcome: Outcome {
    payments.sum(each => each.cost(outcome)) == @owed_by(seat, outcome) + added.cost(outcome)
  } by {
    costs_by_deal(@deals, seat, outcome)
  }

  if most > purse { fail Objection.could_owe(seat, most) }
}

// The taker's own open offers that they must withdraw to sign this one, given all of their deals.
// Returns none if their signed deals forbid it.
pub fn offers_blocking(offer: Offer, deals: [Deal], outlook: Outlook) -> List<Deal>? {
  var kept = Book { deals: deals.filter(deal => deal.is_signed()) }, blockers = List<Deal>()
  kept.check_can_add(offer.taker, offer.asked, outlook) catch _ { return none }
  for deal in deals {
    if deal.is_signed() or deal.offer.maker != offer.taker { continue }
    kept.deals.push(deal)
    kept.check_can_add(offer.taker, offer.asked, outlook) catch _ {
      blockers.push(kept.deals.remove(kept.deals.size - 1))
    }
  }

  blockers
}

fn first_clash(added: [Promise], all: [Promise], outlook: Outlook) -> Promise? {
  claim (result is none) == every each in added, other in all {
    not promise.can_clash(each, other, outlook.gone_if(each.author))
  }

  added.first_where(
    each => all.any(other => promise.can_clash(each, other, outlook.gone_if(each.author)))
  )
}

proof fn costs_by_deal(deals: [Deal], seat: Seat, outcome: Outcome) {
  claim deals.flat_map(deal => deal.pledge_of(seat).payments).sum(each => each.cost(outcome))
    == deals.sum(deal => deal.pledge_of(seat).cost(outcome))

  if deals.size > 0 { costs_by_deal(deals[..deals.size - 1], seat, outcome) }
}

// Fails if a term is about something that's already settled, so that nobody is sold an empty
// promise.
fn check_is_current(pledge: Pledge, seat: Seat, lost: [Jewel]) {
  claim every each in pledge.promises {
    if succeeds { each.author >= lost.size and each.gifts.leaves_out(lost) }
  }

  for each in pledge.payments {
    condition = each.condition else continue
    if payment.is_still_open(condition.question, condition.answer, lost) { continue }
    fail match condition.question {
      :owner(jewel) => Objection.jewel_is_lost(jewel)
      :author => Objection.already_rejected(condition.answer)
    }
  }

  for each in pledge.promises {
    if each.author < lost.size { fail Objection.already_rejected(each.author) }
    if seat < each.author { fail Objection.will_have_no_vote(seat, each.author) }
    if lost.first_where(jewel => each.gifts.owner(jewel) is not none) is some(jewel) {
      fail Objection.jewel_is_lost(jewel)
    }
  }
}

// Fails if a vote depends on jewels that the rejections before its proposal are sure to lose.
fn check_can_be_met(promises: [Promise], outlook: Outlook) {
  claim every each in promises {
    if succeeds and each.author >= outlook.lost.size and each.gifts.leaves_out(outlook.lost) {
      each.can_be_met(outlook)
    }
  }

  for each in promises {
    if each.author > outlook.lost.size and each.gifts.owner(outlook.at_stake) is not none {
      fail Objection.jewel_will_be_lost(outlook.at_stake, each.author)
    }

    most = jewel_count - each.author
    if each.gifts.owners.count(owner => owner is not none) > most {
      fail Objection.too_many_jewels(each.author, most)
    }
  }
}
