// Which offers a computer signs, and why it drops the others.
part of computer

// Signs the offer, once it has withdrawn any of its own that are in the way, or else drops it.
fn Computer.answer(self, deal: Deal) -> List<Step> {
  spec signing = Step.sign(deal.offer.maker, deal.number)
  claim result == [:drop(deal.offer.maker, deal.number)] or result.last() == signing
  claim every step in result {
    step is :drop(_, _) or (step == signing and result.last() == signing)
  }

  claim if result.last() == signing and deal.offer.maker != @view.seat {
    @is_paid_for_yeses(deal.offer.asked, deal.offer.given)
      and @risks_only_its_price(deal.offer.asked, deal.offer.given)
  }

  Deal { offer, number, .. } = deal
  if not @wants(offer) { return [:drop(offer.maker, number)] }
  outlook = Outlook { lost: @view.lost, at_stake: @view.at_stake }

  // A voter who still had its bid could sign that too, and be paid twice.
  sells_no = offer.given.promises.has(@plain_no())
  bids = if sells_no { @open_bids_to(offer.maker) } else { [] }
  rest = @view.deals.filter(each => not bids.has(each))
  blockers = deals.offers_blocking(offer, rest, outlook) else return [:drop(offer.maker, number)]
  (bids + blockers).map(own => Step.drop(own.offer.taker, own.number))
    + [:sign(offer.maker, number)]
}

fn Computer.wants(self, offer: Offer) -> Bool {
  claim if result and offer.maker != @view.seat { @is_paid_for_yeses(offer.asked, offer.given) }
  claim if result and offer.maker != @view.seat { @risks_only_its_price(offer.asked, offer.given) }

  terms = ledger.of_offer(offer, @view.seat)
  promises = offer.asked.promises
  if terms.votes.any(each => each.promise.author == @view.seat and each.promise.vote == :no) {
    return false
  }

  promises.all(promise => @would_promise(promise, terms))
    and (promises.any(promise => promise.author != @view.seat) or @gets_anything(terms))
    and (terms.debts.is_empty() or @would_pay(terms))
}

fn Computer.gets_anything(self, terms: Ledger) -> Bool {
  (terms.debts.is_empty() and not terms.income.is_empty())
    or @endings().any(ending => terms.least(ending) > 0)
    or terms.votes.any(each => each.promise.author == @view.seat or @would_buy_no(each))
}

// Each proposal that may yet pass, with its split unknown, and the loss of all the loot.
fn Computer.endings(self) -> List<Outcome> {
  claim result.has(Outcome {})
  claim every author: Seat {
    if author >= @view.author { result.has(Outcome { author }) }
  }

  seats[@view.author..].map(author => Outcome { author }) + [Outcome {}]
}

fn Computer.would_promise(self, promise: Promise, terms: Ledger) -> Bool {
  if promise.author == @view.seat { return promise.vote == :yes }
  if promise.vote == :yes {
    return @sure_gain(promise, terms) >= @yes_price(promise.author)
  }

  // A no that was sold in advance could leave it with nothing to offer that round's author.
  promise.author == @view.author
    and @endings()
      .all(ending => ending.author == promise.author or terms.least(ending) >= @no_price())
}

// The jewels and net coins that a deal makes sure of, if this vote falls due and the proposal
// passes.
fn Computer.sure_gain(self, promise: Promise, terms: Ledger) -> Int {
  claim every author: Seat, split: Split {
    if promise.is_due(author, split) {
      result <= @points(split) + terms.net(Outcome { author, split })
    }
  }

  known = passing_with(promise)
  @worth_of_share(known.split) + terms.least(known)
}

// All that's known of the ending, if this vote falls due and the proposal passes.
fn passing_with(promise: Promise) -> Outcome {
  Outcome {
    author: promise.author,
    split: if promise.is_unless { Split {} } else { promise.gifts },
  }
}

// It risks no more coins than the votes that it gets are worth, so it can't be lured into a bet.
fn Computer.would_pay(self, terms: Ledger) -> Bool {
  claim every outcome: Outcome {
    if result and @may_end_in(outcome) {
      100 * (-terms.net(outcome) - 1) < @price_in_hundredths(terms.votes.map(each => each.promise))
    }
  }

  if not @is_author() {
    worth = if terms.votes.any(each => @would_buy_no(each)) { @limit_for_no() } else { 0 }
    return terms.loses_at_most(worth, @endings())
  }

  terms.loses_at_most(0, @endings())
    or (terms.loses_at_most(@limit_for_yes(), @endings()) and @would_buy_yes(terms))
}

// The coins have to fit in what a yes is worth after its jewels, both when it falls due and when
// the proposal fails.
fn Computer.would_buy_yes(self, terms: Ledger) -> Bool {
  claim if result {
    any each in terms.votes {
      each.promise.author == @view.seat and each.promise.vote == :yes
    }
  }

  yeses =
    terms.votes.filter(each => each.promise.author == @view.seat and each.promise.vote == :yes)
  if yeses.is_empty() { return false }
  worth = @prospect(yeses) - @prospect([])
  endings = yeses.map(each => passing_with(each.promise)) + @endings()[1..]
  worth > 0 and terms.loses_at_most(worth, endings)
}

// What it expects of its own proposal, with these votes promised too.
fn Computer.prospect(self, votes: [Backing]) -> Int {
  Planner(@view, @signed().plus(Ledger { votes })).prospect(@limit_for_yes())
}
