// Proves that what the book tells a thief depends on that thief's own deals alone. Nothing runs
// this code.
part of deals

// The two books may differ in anything that this thief isn't a party to.
pub spec fn Book.looks_like(self, other: Book, watcher: Seat) -> Bool {
  own(@deals, watcher) == own(other.deals, watcher) and every partner: Seat {
    @offers_made[watcher][partner] == other.offers_made[watcher][partner]
      and @offers_made[partner][watcher] == other.offers_made[partner][watcher]
  }
}

// This doesn't call `seen_by`, or a slip there would change the rule along with the code.
spec fn own(deals: [Deal], seat: Seat) -> [Deal] {
  deals.filter(deal => deal.offer.maker == seat or deal.offer.taker == seat)
}

pub proof fn same_duties(a: Book, b: Book, watcher: Seat) {
  require a.looks_like(b, watcher)
  claim a.seen_by(watcher) == b.seen_by(watcher)
  claim every vote: Vote, author: Seat, proposal: Split {
    a.binds(watcher, vote, author, proposal) == b.binds(watcher, vote, author, proposal)
  }
}

// A claim can't make a call that edits, so these make each one on a copy.
pub type Reply = done(Deal) | refused(Objection)
pub data Attempt { book: Book, reply: Reply }

pub fn Book.after_offer(self, offer: Offer, outlook: Outlook) -> Attempt {
  var book = copy self
  deal = book.offer(offer, outlook) catch why { return Attempt { book, reply: :refused(why) } }
  Attempt { book, reply: :done(deal) }
}

pub fn Book.after_sign(
  self,
  taker: Seat,
  maker: Seat,
  number: Int,
  round: Seat,
  outlook: Outlook,
) -> Attempt {
  var book = copy self
  deal = book.sign(taker, maker, number, round, outlook) catch why {
    return Attempt { book, reply: :refused(why) }
  }

  Attempt { book, reply: :done(deal) }
}

pub fn Book.after_drop(self, seat: Seat, other: Seat, number: Int) -> Attempt {
  var book = copy self
  deal = book.drop(seat, other, number) catch why { return Attempt { book, reply: :refused(why) } }
  Attempt { book, reply: :done(deal) }
}

// The watcher's own attempt goes the same way in both books. A partner may be refused in just one.
spec fn Attempt.looks_like(self, other: Attempt, actor: Seat, watcher: Seat) -> Bool {
  if actor == watcher or (@reply is :done(_) and other.reply is :done(_)) {
    @reply == other.reply and @book.looks_like(other.book, watcher)
  }
}

pub proof fn offering_tells_nothing(
  a: Book,
  b: Book,
  watcher: Seat,
  offer: Offer,
  outlook: Outlook,
) {
  require a.looks_like(b, watcher), watcher == offer.maker or watcher == offer.taker
  claim if a.after_offer(offer, outlook) returns x and b.after_offer(offer, outlook) returns y {
    x.looks_like(y, offer.maker, watcher)
  }

  only_own_deals_weigh(a.deals, watcher)
  only_own_deals_weigh(b.deals, watcher)
}

pub proof fn signing_tells_nothing(
  a: Book,
  b: Book,
  watcher: Seat,
  taker: Seat,
  maker: Seat,
  number: Int,
  round: Seat,
  outlook: Outlook,
) {
  require a.looks_like(b, watcher), watcher == maker or watcher == taker
  claim if a.after_sign(taker, maker, number, round, outlook) returns x
      and b.after_sign(taker, maker, number, round, outlook) returns y {
    x.looks_like(y, taker, watcher)
  }

  only_own_deals_weigh(a.deals, watcher)
  only_own_deals_weigh(b.deals, watcher)
  found_among_own(a.deals, watcher, taker, maker, number, round)
  found_among_own(b.deals, watcher, taker, maker, number, round)
}

pub proof fn dropping_tells_nothing(
  a: Book,
  b: Book,
  watcher: Seat,
  seat: Seat,
  other: Seat,
  number: Int,
) {
  require a.looks_like(b, watcher), watcher == seat or watcher == other
  claim if a.after_drop(seat, other, number) returns x
      and b.after_drop(seat, other, number) returns y {
    x.looks_like(y, seat, watcher)
  }

  found_among_own(a.deals, watcher, seat, other, number, 0)
  found_among_own(b.deals, watcher, seat, other, number, 0)
}

pub proof fn outsiders_see_nothing(
  book: Book,
  watcher: Seat,
  seat: Seat,
  other: Seat,
  number: Int,
  round: Seat,
  outlook: Outlook,
) {
  require watcher != seat, watcher != other
  claim if book.after_sign(seat, other, number, round, outlook) returns x {
    x.book.looks_like(book, watcher)
  }

  claim if book.after_drop(seat, other, number) returns x { x.book.looks_like(book, watcher) }
}

pub proof fn lapsing_tells_nothing(a: Book, b: Book, watcher: Seat) {
  require a.looks_like(b, watcher)
  claim a.without_open_offers().looks_like(b.without_open_offers(), watcher)

  signed_among_own(a.deals, watcher)
  signed_among_own(b.deals, watcher)
}

proof fn signed_among_own(deals: [Deal], seat: Seat) {
  claim own(deals.filter(deal => deal.is_signed()), seat)
    == own(deals, seat).filter(deal => deal.is_signed())
}

proof fn only_own_deals_weigh(deals: [Deal], seat: Seat) {
  claim deals.flat_map(deal => deal.pledge_of(seat).promises)
    == own(deals, seat).flat_map(deal => deal.pledge_of(seat).promises)
  claim deals.flat_map(deal => deal.pledge_of(seat).payments)
    == own(deals, seat).flat_map(deal => deal.pledge_of(seat).payments)
  claim deals.count(deal => deal.offer.maker == seat)
    == own(deals, seat).count(deal => deal.offer.maker == seat)
}

spec fn position(deals: [Deal], seat: Seat, other: Seat, number: Int) -> Int? {
  deals.find_where(
    deal => deal.offer.involves(seat)
      and deal.offer.involves(other)
      and deal.number == number
      and not deal.is_signed()
  )
}

// Finding an offer, and then signing or dropping it, does to a party's own deals just what it would
// if there were no others.
proof fn found_among_own(
  deals: [Deal],
  party: Seat,
  seat: Seat,
  other: Seat,
  number: Int,
  round: Seat,
) {
  require party == seat or party == other

  spec theirs = own(deals, party)
  claim (position(deals, seat, other, number) is none)
    == (position(theirs, seat, other, number) is none)
  claim if position(deals, seat, other, number) is some(at)
      and position(theirs, seat, other, number) is some(own_at) {
    signed = Deal { ..deals[at], signed_in: round }
    deals[at] == theirs[own_at]
      and own(deals.without(at), party) == theirs.without(own_at)
      and own(deals.with_item_at(at, signed), party) == theirs.with_item_at(own_at, signed)
  }

  // Cut the list at the offer. No match comes before it, so none does among the party's own.
  if position(deals, seat, other, number) is some(at) {
    (earlier, later) = (deals[..at], deals[at + 1..])
    signed = Deal { ..deals[at], signed_in: round }
    prove theirs == own(earlier, party) + [deals[at]] + own(later, party)
    prove position(theirs, seat, other, number) == own(earlier, party).size
    prove deals.with_item_at(at, signed) == earlier + [signed] + later
  }
}
