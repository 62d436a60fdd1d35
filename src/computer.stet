// How a computer plays. It's given only its own seat's `View`, so it has nothing to cheat with.
part computer/prices, computer/answers, computer/offers, computer/noes, computer/specs

import ./deals { Deal, Offer, Pledge }
import ./game { Game, Step, View }
import ./ledger { Backing, Ledger }
import ./loot {
  Jewel, Outcome, Outlook, Seat, Split, Vote, gifts_to, seats, thief_count, votes_needed,
}
import ./payment { Condition, Payment, purse }
import ./plan { Planner }
import ./promise { Promise }

// After any change to a game, all of its computers do each of these in turn. They start again
// if the game is still waiting for one of them, as when the last to be ready was a computer.
//
// They all withdraw their offers to people before they deal with each other. Otherwise a person
// would learn of such a deal from the one offer that was withdrawn to make way for it.
pub type Task = answer_offer | withdraw_offers | buy_noes | sell_yes | propose | vote | begin_round

// How greedy a computer is in one round. It's the only chance that a computer uses.
pub type Mood = u8

pub data Computer { view: View, mood: Mood, computers: List<Seat> }

// The steps that a task calls for now, which are often none.
pub fn Computer.steps(self, task: Task) -> List<Step> uses nothing {
  // It agrees to a deal by offering it or by signing it.
  claim every step in result {
    if step is :offer(_, given, asked) { @risks_only_its_price(given, asked) }
  }

  claim every step in result {
    if step is :sign(maker, number) and maker != @view.seat {
      @unanswered() is some(deal)
        and (deal.offer.maker, deal.number) == (maker, number)
        and @risks_only_its_price(deal.offer.asked, deal.offer.given)
    }
  }

  is_awaited = @view.awaited.has(@view.seat)

  // A person who is the author can deal until they propose, so the computers leave the votes to
  // them.
  is_among_computers = @computers.has(@view.author)
  match (task, @view.stage) {
    (:answer_offer, _) => if @unanswered() is some(deal) { @answer(deal) } else { [] }
    (:withdraw_offers, :proposing) if is_among_computers => @withdrawals()
    (:buy_noes, :proposing) if is_among_computers => @bids_for_noes(@computers)
    (:sell_yes, :proposing) if is_among_computers => @sale()
    (:propose, :proposing) if is_awaited => [:propose(@proposal())]
    (:vote, :voting(split)) if is_awaited => [:vote(@ballot(split))]
    (:begin_round, :bargaining) if is_awaited => @offers_to_people() + [:ready]
    else => []
  }
}

// Whenever a game is waiting for a computer, it has a step that the game accepts.
pub proof fn has_a_legal_move(playing: Game, seat: Seat, player: Computer, task: Task) {
  require player.view == playing.view(seat), player.view.awaited.has(seat)
  require (task, playing.stage()) is (:begin_round, :bargaining)
    | (:propose, :proposing)
    | (:vote, :voting(_))
  claim if player.steps(task) returns steps {
    steps.last() is some(step)
      and step is :ready | :propose(_) | :vote(_)
      and if playing.after(seat, step) returns turn { turn.response is :events(_) }
  }
}

fn Computer.unanswered(self) -> Deal? {
  @view.deals.first_where(deal => not deal.is_signed() and deal.offer.taker == @view.seat)
}

fn Computer.proposal(self) -> Split {
  claim result.is_complete(@view.lost)

  // It never proposes a split that gains it nothing, if another would gain it something.
  claim every other: Split {
    if other.is_complete(@view.lost)
        and @score(Outcome { author: @view.seat, split: other }) > @score(Outcome {}) {
      @score(Outcome { author: @view.seat, split: result }) > @score(Outcome {})
    }
  }

  Planner(@view, @signed()).proposal()
}

fn Computer.ballot(self, split: Split) -> Vote {
  claim match @view.promised_vote {
    some(promised) => result == promised
    none if @view.seat == @view.author => result == :yes
    none => if result == :yes {
      @score(Outcome { author: @view.author, split }) > @score(Outcome {})
    }
  }

  if @view.promised_vote is some(vote) { return vote }
  if @is_author() { return :yes }
  gain = @score(Outcome { author: @view.author, split }) - @score(Outcome {})
  if gain > 0 and gain >= @expectation(@view.author) { :yes } else { :no }
}

// What its jewels and its signed deals come to, if the game ends in this way.
fn Computer.score(self, outcome: Outcome) -> Int {
  @worth_of_share(outcome.split) + @signed().net(outcome)
}

fn Computer.signed(self) -> Ledger { ledger.of_signed(@view.deals, @view.seat) }

fn Computer.worth_of_share(self, split: Split) -> Int {
  claim result == @points(split)

  split.share(@view.seat).sum(jewel => @view.values.of(jewel))
}

fn Computer.worth_of_loot(self) -> Int {
  claim result == @points_left()

  @loot().sum(jewel => @view.values.of(jewel))
}

fn Computer.is_author(self) -> Bool { @view.seat == @view.author }

fn Computer.loot(self) -> List<Jewel> { Jewel.all.filter(jewel => not @view.lost.has(jewel)) }
