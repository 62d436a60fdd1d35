// Which offers a computer signs, and why it drops the others.
part of computer

type Flaw =
  | opposes_its_proposal  // One of the signers would vote no on it.
  | vote_not_for_sale     // It won't promise that vote, or not for so little.
  | nothing_to_gain       // It gets no coins, and neither sells nor buys a vote.
  | over_budget           // It could lose more coins than it ever pays for such votes.
  | yes_not_worth_it      // It could lose more coins than the deal adds to its prospects.

// Signs the offer, once it has withdrawn any of its own that are in the way, or else drops it.
fn Computer.answer(self, deal: Deal) -> List<Step> {
  spec signing = Step.sign(deal.offer.maker, deal.number)
  claim result == [:drop(deal.offer.maker, deal.number)] or result.last() == signing
  claim every step in result {
    step is :drop(_, _) or (step == signing and result.last() == signing)
  }

  claim if result.last() == signing and deal.offer.maker != @view.seat {
    @is_paid_for_yeses(deal.offer.asked, deal.offer.given)
      and @risks_only_its_price(deal.offer.asked, deal.offer.given)
  }

  Deal { offer, number, .. } = deal
  if @flaw_in(offer) is none and @offers_in_the_way(offer) is some(own) {
    return own.map(withdrawal) + [:sign(offer.maker, number)]
  }

  [:drop(offer.maker, number)]
}

// The open offers that it has to withdraw to sign this one: those that this replaces, and then any
// that it couldn't keep as well. It's none if its signed deals forbid this one.
fn Computer.offers_in_the_way(self, offer: Offer) -> List<Deal>? {
  replaced = @bids_replaced_by(offer)
  rest = @view.deals.filter(deal => not replaced.has(deal))
  outlook = Outlook { lost: @view.lost, at_stake: @view.at_stake }
  blocking = try deals.offers_blocking(offer, rest, outlook)
  replaced + blocking
}

// The first reason that it doesn't want this offer, or none if it does.
fn Computer.flaw_in(self, offer: Offer) -> Flaw? {
  claim if result is none and offer.maker != @view.seat {
    @is_paid_for_yeses(offer.asked, offer.given)
  }

  claim if result is none and offer.maker != @view.seat {
    @risks_only_its_price(offer.asked, offer.given)
  }

  terms = ledger.of_offer(offer, @view.seat)
  if terms.votes.any(each => each.promise.is_vote(:no, @view.seat))
      or terms.own_votes.any(promise => promise.is_vote(:no, @view.seat)) {
    return :opposes_its_proposal
  }

  sold = terms.own_votes.filter(promise => promise.author != @view.seat)
  if not sold.all(promise => @would_sell(promise, terms)) { return :vote_not_for_sale }
  if sold.is_empty() and not @brings_coins(terms) and not @brings_a_vote(terms) {
    return :nothing_to_gain
  }

  if terms.debts.is_empty() { none } else { @flaw_in_payments(terms) }
}

// It risks no more coins than the votes that it gets are worth, so it can't be lured into a bet.
fn Computer.flaw_in_payments(self, terms: Ledger) -> Flaw? {
  claim every outcome: Outcome {
    if result is none and @may_end_in(outcome) {
      100 * (-terms.net(outcome) - 1) < @price_in_hundredths(terms.votes.map(each => each.promise))
    }
  }

  if terms.loses_at_most(0, @endings()) { return none }
  if not terms.loses_at_most(@budget_for(terms), @endings()) { return :over_budget }
  if @is_author() and not @would_buy_yes(terms) { return :yes_not_worth_it }
  none
}

// Whether these terms meet its price for this vote on another thief's proposal.
fn Computer.would_sell(self, promise: Promise, terms: Ledger) -> Bool {
  if promise.vote == :yes {
    return @sure_gain(promise, terms) >= @yes_price(promise.author)
  }

  // A no that was sold in advance could leave it with nothing to offer that round's author.
  promise.author == @view.author
    and @endings_if_rejected().all(ending => terms.least(ending) >= @no_price())
}

// The jewels and net coins that a deal makes sure of, if this vote falls due and the proposal
// passes.
fn Computer.sure_gain(self, promise: Promise, terms: Ledger) -> Int {
  claim every author: Seat, split: Split {
    if promise.is_due(author, split) {
      result <= @points(split) + terms.net(Outcome { author, split })
    }
  }

  known = passing_with(promise)
  @worth_of_share(known.split) + terms.least(known)
}

// A gift counts even if it may never fall due. Otherwise, some ending has to be sure of a profit.
fn Computer.brings_coins(self, terms: Ledger) -> Bool {
  if terms.debts.is_empty() { return not terms.income.is_empty() }
  @endings().any(ending => terms.least(ending) > 0)
}

fn Computer.brings_a_vote(self, terms: Ledger) -> Bool {
  terms.votes.any(each => each.promise.is_vote(:yes, @view.seat) or @would_buy_no(each))
}

fn Computer.budget_for(self, terms: Ledger) -> Int {
  if @is_author() { return @limit_for_yes() }
  if terms.votes.any(each => @would_buy_no(each)) { @limit_for_no() } else { 0 }
}

// The coins have to fit in what a yes is worth after its jewels, both when it falls due and when
// the proposal fails.
fn Computer.would_buy_yes(self, terms: Ledger) -> Bool {
  claim if result {
    any each in terms.votes {
      each.promise.author == @view.seat and each.promise.vote == :yes
    }
  }

  yeses = terms.votes.filter(each => each.promise.is_vote(:yes, @view.seat))
  if yeses.is_empty() { return false }
  worth = @prospect(yeses) - @prospect([])
  endings = yeses.map(each => passing_with(each.promise)) + @endings_if_rejected()
  worth > 0 and terms.loses_at_most(worth, endings)
}

// What it expects of its own proposal, with these votes promised too.
fn Computer.prospect(self, votes: [Backing]) -> Int {
  Planner(@view, @signed().plus(Ledger { votes })).prospect(@limit_for_yes())
}

// Each proposal that may yet pass, with its split unknown, and the loss of all the loot.
fn Computer.endings(self) -> List<Outcome> {
  claim result.has(Outcome {})
  claim every author: Seat {
    if author >= @view.author { result.has(Outcome { author }) }
  }

  seats[@view.author..].map(author => Outcome { author }) + [Outcome {}]
}

// The endings that are left if this round's proposal fails.
fn Computer.endings_if_rejected(self) -> List<Outcome> {
  @endings().filter(ending => ending.author != @view.author)
}

// All that's known of the ending, if this vote falls due and the proposal passes.
fn passing_with(promise: Promise) -> Outcome {
  Outcome {
    author: promise.author,
    split: if promise.is_unless { Split {} } else { promise.gifts },
  }
}
