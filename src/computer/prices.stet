// What a computer asks for its own vote, and what it pays for another's.
part of computer

// Its mood picks a percentage from this range.
type PercentRange { least: Int, most: Int }

// Each price is a percentage of what the remaining loot is worth to it. These are for selling.
const yes_percent = PercentRange { least: 20, most: 50 }
const yes_percent_if_next = PercentRange { least: 40, most: 60 }  // if it proposes next
const least_yes_percent = 20
const markup_percent = 10  // added when it offers its yes, so that haggling pays
const no_percent = PercentRange { least: 5, most: 15 }

// These are for buying.
const yes_limit_percent = 25
const late_yes_limit_percent = 40  // once the bargaining is over
const no_limit_percent = PercentRange { least: 11, most: 15 }

// The least gain for which it backs this thief's proposal.
fn Computer.expectation(self, author: Seat) -> Int {
  // The last thief decides alone, so has only one more jewel to lose by waiting.
  if author == thief_count - 2 {
    return @worth_of_loot() - @view.values.of(@view.at_stake) + 1
  }

  @share_of_loot(@by_mood(if @view.seat == author + 1 { yes_percent_if_next } else { yes_percent }))
}

fn Computer.yes_price(self, author: Seat) -> Int {
  claim 5 * result >= @points_left()

  max(@expectation(author), @share_of_loot(least_yes_percent)) + max(-@interest_in(author), 0)
}

// What it asks when it offers its yes on this round's proposal.
fn Computer.asking_price(self) -> Int { @yes_price(@view.author) + @share_of_loot(markup_percent) }

fn Computer.no_price(self) -> Int {
  @share_of_loot(@by_mood(no_percent)) + max(@interest_in(@view.author), 0)
}

// The coins that its signed deals make it gain if this proposal passes, or lose.
fn Computer.interest_in(self, author: Seat) -> Int {
  signed = @signed()
  signed.least(Outcome { author }) - signed.net(Outcome {})
}

// The most that it pays for a yes on its own proposal, in jewels and coins together.
fn Computer.limit_for_yes(self) -> Int {
  percent = if @view.stage is :bargaining { yes_limit_percent } else { late_yes_limit_percent }
  @share_of_loot(percent)
}

// The most coins that it pays for a no, which is also what it bids.
fn Computer.limit_for_no(self) -> Int {
  claim 100 * (result - 1) < 15 * @points_left()

  @share_of_loot(@by_mood(no_limit_percent))
}

fn Computer.share_of_loot(self, percent: Int) -> Int { (@worth_of_loot() * percent).ceil_div(100) }

fn Computer.by_mood(self, range: PercentRange) -> Int {
  range.least + (range.most - range.least + 1) * @mood / 256
}
