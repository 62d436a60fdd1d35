// How a computer plays. It's given only its own seat's `View`, so it has nothing to cheat with.
part haggling

import ./deals { Deal, Offer }
import ./game { Step, View }
import ./ledger { Backing, Ledger }
import ./loot { Jewel, Outcome, Outlook, Seat, Split, Vote, seats, thief_count }
import ./plan { Planner }
import ./promise { Promise }

pub type Task = answer_offers | propose | vote | begin_round

// After any change to a game, all of its computers do each of these in turn. Once through is
// enough, since a new round always has a person to wait for.
pub const agenda: List<Task> = [:answer_offers, :propose, :vote, :begin_round]

// How greedy a computer is in one round. It's the only chance that a computer uses.
pub type Mood = u8

pub data Computer { view: View, mood: Mood }

// The steps that a task calls for now, which are often none.
pub fn Computer.steps(self, task: Task) -> List<Step> uses nothing {
  is_awaited = @view.awaited.has(@view.seat)
  match (task, @view.stage) {
    (:answer_offers, _) => if @unanswered() is some(deal) { @answer(deal) } else { [] }
    (:propose, :proposing) if is_awaited => [:propose(Planner(@view, @signed()).proposal())]
    (:vote, :voting(split)) if is_awaited => [:vote(@ballot(split))]
    (:begin_round, :bargaining) if is_awaited => [:ready]
    else => []
  }
}

fn Computer.unanswered(self) -> Deal? {
  @view.deals.first_where(deal => not deal.is_signed() and deal.offer.taker == @view.seat)
}

fn Computer.ballot(self, split: Split) -> Vote {
  if @view.promised_vote is some(vote) { return vote }
  if @is_author() { return :yes }
  gain = @score(Outcome { author: @view.author, split }) - @score(Outcome {})
  if gain > 0 and gain >= @expectation(@view.author) { :yes } else { :no }
}

// What its jewels and its signed deals come to, if the game ends in this way.
fn Computer.score(self, outcome: Outcome) -> Int {
  @worth(outcome.split.share(@view.seat)) + @signed().net(outcome)
}

fn Computer.signed(self) -> Ledger { ledger.of_signed(@view.deals, @view.seat) }

fn Computer.worth(self, jewels: [Jewel]) -> Int { jewels.sum(jewel => @view.values.of(jewel)) }

fn Computer.is_author(self) -> Bool { @view.seat == @view.author }

fn Computer.loot(self) -> List<Jewel> { Jewel.all.filter(jewel => not @view.lost.has(jewel)) }

fn Computer.share_of_loot(self, percent: Int) -> Int { (@worth(@loot()) * percent).ceil_div(100) }

fn Computer.by_mood(self, least: Int, most: Int) -> Int { least + (most - least + 1) * @mood / 256 }
