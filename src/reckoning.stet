// What's settled and revealed when a game is over.
import ./deals { Deal, Offer, Pledge }
import ./loot { Ballots, Outcome, Seat, Values, Vote, seats, thief_count }
import ./payment { Condition, purse }

// How everyone voted on one proposal.
pub data Poll { author: Seat, ballots: Ballots }

pub type Ending {
  pub readonly outcome: Outcome,
  pub readonly values: [Values; thief_count],
  pub readonly deals: List<Deal>,
  pub readonly polls: List<Poll>,
}
  claim can_be_paid(@deals, @outcome)

// Nobody has to pay more than they started with.
pub spec fn can_be_paid(deals: [Deal], outcome: Outcome) -> Bool {
  every seat: Seat { deals.sum(deal => deal.takes_from(seat, outcome)) <= purse }
}

pub fn Ending.new(
  outcome: Outcome,
  values: [Values; thief_count],
  take deals: List<Deal>,
  take polls: List<Poll>,
) -> Ending {
  proved require can_be_paid(deals, outcome)

  Ending { outcome, values, deals, polls }
}

// A thief's coins, once every signed deal has been paid.
pub fn Ending.coins(self, seat: Seat) -> Int {
  claim never panics
  claim result
    == purse + @deals.sum(deal => deal.pays_to(seat, @outcome) - deal.takes_from(seat, @outcome))
  claim 0 <= result <= thief_count * purse  // Nobody ends in debt.

  // What one thief receives comes out of the five purses, so the sum can't overflow.
  proof payments_balance(@deals, @outcome)
  prove every other: Seat {
    every deal in @deals {
      deal.pays_to(other, @outcome) >= 0 and deal.takes_from(other, @outcome) >= 0
    }
  }

  prove every other: Seat { @deals.sum(deal => deal.pays_to(other, @outcome)) >= 0 }
  prove seats.sum(other => @deals.sum(deal => deal.takes_from(other, @outcome)))
    <= thief_count * purse
  prove @deals.sum(deal => deal.pays_to(seat, @outcome)) <= thief_count * purse by { cases seat }
  prove 0 <= @deals.sum(deal => deal.takes_from(seat, @outcome)) <= purse
  prove every count in 0..=@deals.size {
    0 <= @deals[..count].sum(deal => deal.pays_to(seat, @outcome)) <= thief_count * purse
  }

  received = @deals.sum(deal => deal.pays_to(seat, @outcome))
  purse + received - @deals.sum(deal => deal.takes_from(seat, @outcome))
}

pub proof fn no_coin_is_made_or_destroyed(ending: Ending) {
  claim ending.coins(0) + ending.coins(1) + ending.coins(2) + ending.coins(3) + ending.coins(4)
    == thief_count * purse

  payments_balance(ending.deals, ending.outcome)
}

proof fn payments_balance(deals: [Deal], outcome: Outcome) {
  claim seats.sum(seat => deals.sum(deal => deal.pays_to(seat, outcome)))
    == seats.sum(seat => deals.sum(deal => deal.takes_from(seat, outcome)))

  if deals.size > 0 { payments_balance(deals[..deals.size - 1], outcome) }
}

// What a thief's jewels are worth to that thief.
pub fn Ending.worth(self, seat: Seat) -> Int {
  @outcome.split.share(seat).sum(jewel => @values[seat].of(jewel))
}

pub fn Ending.score(self, seat: Seat) -> Int { @worth(seat) + @coins(seat) }

// A tie has several winners.
pub fn Ending.winners(self) -> List<Seat> {
  seats.filter(seat => seats.all(other => @score(other) <= @score(seat)))
}

// A thief who had a deal for a proposal with one partner, and a deal against it with another.
// `backers` and `opponents` are all of their partners in such deals, however those voted.
pub data DoubleDealer { seat: Seat, author: Seat, backers: List<Seat>, opponents: List<Seat> }

pub fn Ending.double_dealers(self) -> List<DoubleDealer> {
  // Everyone who played both sides is named, with just the right partners, and nobody else is.
  claim every poll in @polls, seat in seats {
    if @played_both_sides(seat, poll.author) {
      any each in result { each.seat == seat and each.author == poll.author }
    }
  }

  claim every each in result { @is_guilty(each) }

  var found = List<DoubleDealer>()
  for poll in @polls {
    invariant every each in found { @is_guilty(each) }

    for seat in seats {
      backers = @partners(:yes, seat, poll.author)
      opponents = @partners(:no, seat, poll.author)
      if not backers.any(backer => opponents.any(opponent => opponent != backer)) { continue }
      found.push(DoubleDealer { seat, author: poll.author, backers, opponents })
    }
  }

  found
}

spec fn Ending.is_guilty(self, accused: DoubleDealer) -> Bool {
  DoubleDealer { seat, author, backers, opponents } = accused
  (any poll in @polls { poll.author == author })
    and @played_both_sides(seat, author)
    and backers == seats.filter(other => @had_deal(:yes, seat, other, author))
    and opponents == seats.filter(other => @had_deal(:no, seat, other, author))
}

spec fn Ending.played_both_sides(self, seat: Seat, author: Seat) -> Bool {
  any backer in seats, opponent in seats {
    backer != opponent
      and @had_deal(:yes, seat, backer, author)
      and @had_deal(:no, seat, opponent, author)
  }
}

spec fn Ending.had_deal(self, side: Vote, seat: Seat, other: Seat, author: Seat) -> Bool {
  seat != other and any deal in @deals {
    deal.offer.involves(seat)
      and deal.offer.involves(other)
      and deal.signed_in is some(round)
      and round <= author
      and has_term(deal.offer, :yes, author) == (side == :yes)
      and has_term(deal.offer, :no, author) == (side == :no)
  }
}

spec fn has_term(offer: Offer, side: Vote, author: Seat) -> Bool {
  pledges_to(offer.given, side, author) or pledges_to(offer.asked, side, author)
}

spec fn pledges_to(pledge: Pledge, side: Vote, author: Seat) -> Bool {
  (any each in pledge.promises { each.author == author and each.vote == side })
    or any each in pledge.payments {
      each.condition is some(Condition { question: :author, answer, is_unless }) and match side {
        :yes => answer == author and not is_unless
        :no => if is_unless { answer == author } else { answer > author }
      }
    }
}

// A thief's partners in deals that took this side, and were signed by the time of the vote.
fn Ending.partners(self, side: Vote, seat: Seat, author: Seat) -> List<Seat> {
  claim result == seats.filter(other => @had_deal(side, seat, other, author))

  prove every deal in @deals {
    (deal.offer.side(author) == side)
      == (has_term(deal.offer, :yes, author) == (side == :yes)
        and has_term(deal.offer, :no, author) == (side == :no))
  }

  seats.filter(
    other => other != seat and @deals.any(deal => {
      deal.offer.involves(seat)
        and deal.offer.involves(other)
        and deal.signed_in is some(round)
        and round <= author
        and deal.offer.side(author) == side
    })
  )
}
