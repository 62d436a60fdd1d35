// What a computer asks for its own vote, and what it pays for another's.
part of computer

// The least gain for which it backs this thief's proposal.
fn Computer.expectation(self, author: Seat) -> Int {
  // The last thief decides alone, so has only one more jewel to lose by waiting.
  if author == thief_count - 2 {
    return @worth_of_loot() - @view.values.of(@view.at_stake) + 1
  }

  @share_of_loot(if @view.seat == author + 1 { @by_mood(40, 60) } else { @by_mood(20, 50) })
}

fn Computer.yes_price(self, author: Seat) -> Int {
  claim 5 * result >= @points_left()

  max(@expectation(author), @share_of_loot(20)) + max(-@interest_in(author), 0)
}

fn Computer.no_price(self) -> Int {
  @share_of_loot(@by_mood(5, 15)) + max(@interest_in(@view.author), 0)
}

// The coins that its signed deals make it gain if this proposal passes, or lose.
fn Computer.interest_in(self, author: Seat) -> Int {
  signed = @signed()
  signed.least(Outcome { author }) - signed.net(Outcome {})
}

fn Computer.limit_for_yes(self) -> Int {
  @share_of_loot(if @view.stage is :bargaining { 25 } else { 40 })
}

fn Computer.bid_for_no(self) -> Int {
  claim 100 * (result - 1) < 15 * @points_left()

  @share_of_loot(@by_mood(11, 15))
}

fn Computer.share_of_loot(self, percent: Int) -> Int { (@worth_of_loot() * percent).ceil_div(100) }

fn Computer.by_mood(self, least: Int, most: Int) -> Int { least + (most - least + 1) * @mood / 256 }
