// The terms that a computer's claims are stated in. Nothing runs this code.
//
// These repeat the figures in prices.stet and the sums in computer.stet on purpose. If they shared
// them, one slip would change both a price and the claim that checks it.
part of computer

// If one of its yeses falls due on another's proposal, and that passes, its jewels and this deal's
// coins come to a fifth of the loot or more.
spec fn Computer.is_paid_for_yeses(self, own: Pledge, theirs: Pledge) -> Bool {
  every author: Seat, split: Split {
    if author != @view.seat and own.calls_for(:yes, author, split) {
      coins = theirs.cost(Outcome { author, split }) - own.cost(Outcome { author, split })
      5 * (@points(split) + coins) >= @points_left()
    }
  }
}

// However the game ends, this deal loses it no more coins than its price for the votes that it
// gets, rounded up to a whole coin.
spec fn Computer.risks_only_its_price(self, own: Pledge, theirs: Pledge) -> Bool {
  every outcome: Outcome {
    if @may_end_in(outcome) {
      100 * (own.cost(outcome) - theirs.cost(outcome) - 1) < @price_in_hundredths(theirs.promises)
    }
  }
}

spec fn Computer.may_end_in(self, outcome: Outcome) -> Bool {
  outcome == Outcome {} or (outcome.author is some(author) and author >= @view.author)
}

spec fn Computer.price_in_hundredths(self, votes: [Promise]) -> Int {
  claim result >= 0

  has_yes = any each in votes { each.author == @view.author and each.vote == :yes }
  if @view.seat == @view.author and has_yes {
    return if @view.stage is :bargaining { 25 * @points_left() } else { 40 * @points_left() }
  }

  has_no = votes.has(Promise { author: @view.author, vote: :no })
  if @view.seat == @view.author + 1 and has_no { 15 * @points_left() } else { 0 }
}

spec fn Computer.points(self, split: Split) -> Int {
  Jewel.all.sum(jewel => if split.owner(jewel) == @view.seat { @view.values.of(jewel) } else { 0 })
}

spec fn Computer.points_left(self) -> Int {
  Jewel.all.sum(jewel => if @view.lost.has(jewel) { 0 } else { @view.values.of(jewel) })
}
