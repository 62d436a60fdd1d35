// A computer whose turn is next buys noes, so that this round's proposal fails.
part of computer

fn Computer.bids_for_noes(self, among: [Seat]) -> List<Step> {
  claim every step in result {
    step is :offer(_, given, asked) and @risks_only_its_price(given, asked)
  }

  condition = Condition { question: :author, answer: @view.author, is_unless: true }
  given = Pledge { payments: [Payment { coins: @limit_for_no(), condition }] }
  @undecided()
    .filter(voter => among.has(voter))
    .last_items(@noes_wanted())
    .map(voter => Step.offer(voter, given, Pledge { promises: [@plain_no()] }))
}

fn Computer.would_buy_no(self, vote: Backing) -> Bool {
  if vote.promise != @plain_no() or @view.seat != @view.author + 1 { return false }

  // Even if it has enough noes by now, refusing would only send the voter to its bid.
  not @open_bids_to(vote.voter).is_empty() or (@noes_wanted() > 0 and @undecided().has(vote.voter))
}

// A voter who sold their no and still had its bid could sign that too, and be paid twice.
fn Computer.bids_replaced_by(self, offer: Offer) -> List<Deal> {
  if offer.given.promises.has(@plain_no()) { @open_bids_to(offer.maker) } else { [] }
}

fn Computer.open_bids_to(self, voter: Seat) -> List<Deal> {
  @view.deals.filter(deal => {
    not deal.is_signed()
      and deal.offer.taker == voter
      and deal.offer.asked.promises.has(@plain_no())
  })
}

fn Computer.plain_no(self) -> Promise { Promise { author: @view.author, vote: :no } }

// The voters after it who haven't promised it a no on this round's proposal.
fn Computer.undecided(self) -> List<Seat> {
  votes = @signed().votes
  seats[@view.seat + 1..].filter(voter => not votes.has(Backing { voter, promise: @plain_no() }))
}

// How many more noes, besides its own, would make sure that it proposes next.
fn Computer.noes_wanted(self) -> Size {
  if @view.seat != @view.author + 1 { return 0 }
  max(@undecided().size - votes_needed(@view.author) + 1, 0)
}
