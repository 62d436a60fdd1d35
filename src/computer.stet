// How a computer plays. It's given only its own seat's `View`, so it has nothing to cheat with.
import ./deals { Deal }
import ./game { Step, View }
import ./ledger { Ledger }
import ./loot { Jewel, Outcome, Split, Vote }
import ./plan { Planner }

pub type Task = answer_offers | propose | vote | begin_round

// After any change to a game, all of its computers do each of these in turn. Once through is
// enough, since a new round always has a person to wait for.
pub const agenda: List<Task> = [:answer_offers, :propose, :vote, :begin_round]

pub data Computer { view: View }

// The steps that a task calls for now, which are often none.
pub fn Computer.steps(self, task: Task) -> List<Step> uses nothing {
  is_awaited = @view.awaited.has(@view.seat)
  match (task, @view.stage) {
    (:answer_offers, _) => if @unanswered() is some(deal) { @answer(deal) } else { [] }
    (:propose, :proposing) if is_awaited => [:propose(Planner(@view, @signed()).proposal())]
    (:vote, :voting(split)) if is_awaited => [:vote(@ballot(split))]
    (:begin_round, :bargaining) if is_awaited => [:ready]
    else => []
  }
}

fn Computer.unanswered(self) -> Deal? {
  @view.deals.first_where(deal => not deal.is_signed() and deal.offer.taker == @view.seat)
}

fn Computer.answer(self, deal: Deal) -> List<Step> { [:drop(deal.offer.maker, deal.number)] }

fn Computer.ballot(self, split: Split) -> Vote {
  if @view.promised_vote is some(vote) { return vote }
  if @is_author() { return :yes }
  gain = @score(Outcome { author: @view.author, split }) - @score(Outcome {})
  if gain > 0 { :yes } else { :no }
}

// What its jewels and its signed deals come to, if the game ends in this way.
fn Computer.score(self, outcome: Outcome) -> Int {
  @worth(outcome.split.share(@view.seat)) + @signed().net(outcome)
}

fn Computer.signed(self) -> Ledger { ledger.of_signed(@view.deals, @view.seat) }

fn Computer.worth(self, jewels: [Jewel]) -> Int { jewels.sum(jewel => @view.values.of(jewel)) }

fn Computer.is_author(self) -> Bool { @view.seat == @view.author }
