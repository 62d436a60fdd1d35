// A game that loses its jewels in their usual order, beginning with the diamond.
fn sample_game() -> Game {
  var rng = random.new(1)
  Game { ..Game.new(edit rng), loss_order: Jewel.all[..] }
}

// Gives all that's left to one thief.
fn Game.all_to(self, seat: Seat) -> Split {
  var split = Split {}
  for jewel in Jewel.all {
    if not @lost().has(jewel) { split.owners[Int(jewel)] = seat }
  }

  split
}

fn Game.open_vote(edit self, split: Split) {
  for seat in seats { _ = @ready(seat) }
  _ = @propose(@author, split)
}

// Plays a round in which the author asks for everything, and returns the last vote's events.
fn Game.play_round(edit self, votes: [Vote]) -> List<Event> {
  @open_vote(@all_to(@author))
  var events = List<Event>()
  first = @author
  for at, vote in votes { events = @vote(first + at, vote) }
  events
}

test "three votes of five accept a proposal" {
  var game = sample_game()
  events = game.play_round([:yes, :no, :yes, :no, :yes])
  expect events == [:voted(4), :accepted(0, Tally { yes: 3, no: 2 }), :ended]
  expect game.phase == :over(Outcome { author: 0, split: Split { owners: [0; 7] } })
}

test "a rejection costs the author their vote, and the gang the jewel at stake" {
  var game = sample_game()
  expect game.view(3).at_stake == :diamond
  events = game.play_round([:yes, :yes, :no, :no, :no])
  expect events == [:voted(4), :rejected(0, Tally { yes: 2, no: 3 }, :diamond), :round_began]
  expect game.view(3).lost == [:diamond]

  for seat in seats { _ = game.ready(seat) }
  expect game.propose(1, Split { owners: [1; 7] }) fails :incomplete_split
  _ = game.propose(1, game.all_to(0))
  expect game.vote(0, :yes) fails :no_vote
  expect game.view(0).awaited == [1, 2, 3, 4]
}

test "a tie rejects, and the last thief decides alone" {
  var game = sample_game()
  _ = game.play_round([:no, :no, :no, :no, :no])
  _ = game.play_round([:yes, :yes, :no, :no])
  _ = game.play_round([:yes, :no, :no])
  _ = game.play_round([:yes, :no])

  vote = each(Vote.yes, Vote.no)
  _ = game.play_round([vote])
  kept = Outcome { author: 4, split: Split { owners: [none, none, none, none, 4, 4, 4] } }
  expect game.phase == :over(if vote == :yes { kept } else { Outcome {} })
}

test "each move waits for its turn, and is made once" {
  var game = sample_game()
  split = game.all_to(2)
  expect game.ready(0) == [:readied(0)]
  expect game.ready(0) fails :already_ready
  expect game.propose(0, split) fails :too_early
  for seat in 1..4 { _ = game.ready(seat) }
  expect game.ready(4) == [:readied(4), :bargaining_ended]

  expect game.vote(0, :yes) fails :nothing_to_vote_on
  expect game.propose(1, split) fails :not_your_turn
  expect game.propose(0, Split { owners: [0, 0, 0, 0, 0, 0, none] }) fails :incomplete_split
  expect game.propose(0, split) == [:proposed(split)]
  expect game.propose(0, split) fails :already_proposed
  expect game.ready(0) fails :not_bargaining

  expect game.vote(2, :yes) == [:voted(2)]
  expect game.vote(2, :no) fails :already_voted
}

test "when time is up, a silent author votes yes and anyone else no" {
  var game = sample_game()
  game.open_vote(game.all_to(0))
  _ = game.vote(3, :yes)
  expect game.time_out() == [:rejected(0, Tally { yes: 2, no: 3 }, :diamond), :round_began]
}

test "an author who proposes nothing in time is rejected" {
  var game = sample_game()
  expect game.time_out() == [:bargaining_ended]
  expect game.time_out() == [:rejected(0, none, :diamond), :round_began]
}
