// What's settled and revealed when a game is over.
import ./deals { Deal }
import ./loot { Outcome, Seat, Values, seats, thief_count }
import ./payment { purse }

pub data Ending { outcome: Outcome, values: [Values; thief_count], deals: List<Deal> }

// A thief's coins, once every signed deal has been paid.
pub fn Ending.coins(self, seat: Seat) -> Int {
  received = @deals.sum(deal => deal.pays_to(seat, @outcome))
  purse + received - @deals.sum(deal => deal.takes_from(seat, @outcome))
}

pub proof fn no_coin_is_made_or_destroyed(ending: Ending) {
  claim ending.coins(0) + ending.coins(1) + ending.coins(2) + ending.coins(3) + ending.coins(4)
    == thief_count * purse

  payments_balance(ending.deals, ending.outcome)
}

proof fn payments_balance(deals: [Deal], outcome: Outcome) {
  claim seats.sum(seat => deals.sum(deal => deal.pays_to(seat, outcome)))
    == seats.sum(seat => deals.sum(deal => deal.takes_from(seat, outcome)))

  if deals.size > 0 { payments_balance(deals[..deals.size - 1], outcome) }
}

// What a thief's jewels are worth to that thief.
pub fn Ending.worth(self, seat: Seat) -> Int {
  @outcome.split.share(seat).sum(jewel => @values[seat].of(jewel))
}

pub fn Ending.score(self, seat: Seat) -> Int { @worth(seat) + @coins(seat) }

// A tie has several winners.
pub fn Ending.winners(self) -> List<Seat> {
  seats.filter(seat => seats.all(other => @score(other) <= @score(seat)))
}
