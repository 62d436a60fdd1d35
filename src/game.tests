import ./deals { Pledge }
import ./promise { Promise }

// A game that loses its jewels in their usual order, beginning with the diamond.
fn sample_game() -> Game {
  var rng = random.new(1)
  Game { ..Game.new(edit rng), loss_order: Jewel.all[..] }
}

// Gives all that's left to one thief.
fn Game.all_to(self, seat: Seat) -> Split {
  var split = Split {}
  for jewel in Jewel.all {
    if not @lost().has(jewel) { split.owners[Int(jewel)] = seat }
  }

  split
}

fn Game.open_vote(edit self, split: Split) {
  for seat in seats { _ = @ready(seat) }
  _ = @propose(@author, split)
}

// Plays a round in which the author asks for everything, and returns the last vote's events.
fn Game.play_round(edit self, votes: [Vote]) -> List<Event> {
  @open_vote(@all_to(@author))
  var events = List<Event>()
  first = @author
  for at, vote in votes { events = @vote(first + at, vote) }
  events
}

test "three votes of five accept a proposal" {
  var game = sample_game()
  events = game.play_round([:yes, :no, :yes, :no, :yes])
  expect events == [:voted(4), :accepted(0, Tally { yes: 3, no: 2 })]
  expect game.phase == :over(Outcome { author: 0, split: Split { owners: [0; 7] } })
}

test "a rejection costs the author their vote, and the gang the jewel at stake" {
  var game = sample_game()
  expect game.view(3).at_stake == :diamond
  events = game.play_round([:yes, :yes, :no, :no, :no])
  expect events == [:voted(4), :rejected(0, Tally { yes: 2, no: 3 }, :diamond), :round_began]
  expect game.view(3).lost == [:diamond]

  for seat in seats { _ = game.ready(seat) }
  expect game.propose(1, Split { owners: [1; 7] }) fails :incomplete_split
  _ = game.propose(1, game.all_to(0))
  expect game.vote(0, :yes) fails :no_vote
  expect game.view(0).awaited == [1, 2, 3, 4]
}

test "a tie rejects, and the last thief decides alone" {
  var game = sample_game()
  _ = game.play_round([:no, :no, :no, :no, :no])
  _ = game.play_round([:yes, :yes, :no, :no])
  _ = game.play_round([:yes, :no, :no])
  _ = game.play_round([:yes, :no])

  vote = each(Vote.yes, Vote.no)
  _ = game.play_round([vote])
  kept = Outcome { author: 4, split: Split { owners: [none, none, none, none, 4, 4, 4] } }
  expect game.phase == :over(if vote == :yes { kept } else { Outcome {} })
}

test "each move waits for its turn, and is made once" {
  var game = sample_game()
  split = game.all_to(2)
  expect game.ready(0) == [:readied(0)]
  expect game.ready(0) fails :already_ready
  expect game.propose(0, split) fails :too_early
  for seat in 1..4 { _ = game.ready(seat) }
  expect game.ready(4) == [:readied(4), :bargaining_ended]

  expect game.vote(0, :yes) fails :nothing_to_vote_on
  expect game.propose(1, split) fails :not_your_turn
  expect game.propose(0, Split { owners: [0, 0, 0, 0, 0, 0, none] }) fails :incomplete_split
  expect game.propose(0, split) == [:proposed(split)]
  expect game.propose(0, split) fails :already_proposed
  expect game.ready(0) fails :not_bargaining

  expect game.vote(2, :yes) == [:voted(2)]
  expect game.vote(2, :no) fails :already_voted
}

test "when time is up, a silent author votes yes and anyone else no" {
  var game = sample_game()
  game.open_vote(game.all_to(0))
  _ = game.vote(3, :yes)
  expect game.time_out() == [:rejected(0, Tally { yes: 2, no: 3 }, :diamond), :round_began]
}

test "an author who proposes nothing in time is rejected" {
  var game = sample_game()
  expect game.time_out() == [:bargaining_ended]
  expect game.time_out() == [:rejected(0, none, :diamond), :round_began]
}

// The first thief asks another to vote yes, if that thief gets the ruby.
fn Game.ask_for_vote(edit self, taker: Seat) -> Event {
  gifts = Split { owners: [none, taker, none, none, none, none, none] }
  asked = Pledge { promises: [Promise { author: 0, vote: :yes, gifts }] }
  @offer(Offer { maker: 0, taker, given: Pledge {}, asked })
}

test "a promised vote can't be broken, but binds only when its condition holds" {
  var game = sample_game()
  for taker in [1, 2] {
    _ = game.ask_for_vote(taker)
    _ = game.sign(taker, 0, 1)
  }

  game.open_vote(game.all_to(1))
  expect game.vote(1, :no) fails :promised(:yes)
  expect game.vote(1, :yes) == [:voted(1)]
  expect game.vote(2, :no) == [:voted(2)]
}

test "a promised vote is cast for a thief who stays silent" {
  var game = sample_game()
  _ = game.ask_for_vote(1)
  _ = game.sign(1, 0, 1)
  game.open_vote(game.all_to(1))
  _ = game.vote(2, :yes)
  expect game.time_out() == [:accepted(0, Tally { yes: 3, no: 2 })]
}

test "a proposal ends the dealing, and open offers lapse" {
  var game = sample_game()
  _ = game.ask_for_vote(1)
  game.open_vote(game.all_to(1))
  expect game.sign(1, 0, 1) fails :no_deals_now
  expect game.ask_for_vote(2) fails :no_deals_now
  expect game.view(1).deals == []
  expect game.vote(1, :no) == [:voted(1)]
}

test "an offer is seen only by its two thieves" {
  var game = sample_game()
  event = game.ask_for_vote(3)
  expect seats.filter(seat => event.is_seen_by(seat)) == [0, 3]
  expect seats.filter(seat => not game.view(seat).deals.is_empty()) == [0, 3]
}

test "any jewel can be at stake in any round" {
  var rng = random.new(1)
  orders = List.filled_by(200, _ => Game.new(edit rng).loss_order)
  for round in seats {
    for jewel in Jewel.all { expect orders.any(order => order[round] == jewel) }
  }
}
