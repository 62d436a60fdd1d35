// Proves that if a thief can't tell two games apart, no move or timeout helps them to, until a vote
// has different totals or the game ends. Nothing runs this code.
part of game

// The two games may differ in the other thieves' values, in all ballots, past and present, and in
// every deal that the watcher isn't a party to.
pub spec fn Game.looks_like(self, other: Game, watcher: Seat) -> Bool {
  @loss_order == other.loss_order and @looks_like_so_far(other, watcher)
}

// They may differ in the stakes of later rounds too.
pub spec fn Game.looks_like_so_far(self, other: Game, watcher: Seat) -> Bool {
  @values[watcher] == other.values[watcher]
    and @author == other.author
    and @loss_order[..@author] == other.loss_order[..@author]
    and @loss_order[@author] == other.loss_order[@author]
    and @book.looks_like(other.book, watcher)
    and match (@phase, other.phase) {
      (:voting(split, cast), :voting(other_split, other_cast)) => split == other_split
        and every seat: Seat { (cast[seat] is none) == (other_cast[seat] is none) }
      else => @phase == other.phase
    }
}

pub proof fn views_agree(a: Game, b: Game, watcher: Seat) {
  require a.looks_like_so_far(b, watcher)
  claim if a.view(watcher) returns x and b.view(watcher) returns y { x == y }
  claim a.stage() == b.stage() and a.phases_left() == b.phases_left()

  deals.same_duties(a.book, b.book, watcher)
}

pub type Response = events(List<Event>) | refusal(Refusal) | objection(Objection)
pub data Turn { game: Game, response: Response }

// A claim can't make a call that edits, so this takes the step on a copy.
//
// It's a model of `Game.take_step`, and `a_step_is_reported` proves that they agree. Don't merge
// them, or a slip in that function would change the claims that check it too.
pub fn Game.after(self, actor: Seat, step: Step) -> Turn {
  var game = copy self
  events: List<Event> = match step {
    :offer(taker, given, asked) => [game.offer(Offer { maker: actor, taker, given, asked })]
    :sign(maker, number) => [game.sign(actor, maker, number)]
    :drop(other, number) => [game.drop(actor, other, number)]
    :ready => game.ready(actor)
    :propose(split) => game.propose(actor, split)
    :vote(vote) => game.vote(actor, vote)
    :time_out => game.time_out()
  } catch why {
    return Turn {
      game,
      response: match why {
        Refusal(refusal) => :refusal(refusal)
        Objection(objection) => :objection(objection)
      },
    }
  }

  Turn { game, response: :events(events) }
}

// The other party to a step that makes, signs or drops an offer.
pub spec fn Step.partner(self) -> Seat? {
  match self {
    :offer(partner, _, _) | :sign(partner, _) | :drop(partner, _) => partner
    :ready | :propose(_) | :vote(_) | :time_out => none
  }
}

pub proof fn refusals_leave_no_trace(game: Game, actor: Seat, step: Step) {
  claim if game.after(actor, step) returns turn and turn.response is not :events(_) {
    turn.game == game
  }
}

pub proof fn others_deal_unseen(game: Game, watcher: Seat, actor: Seat, step: Step) {
  require actor != watcher, step.partner() is some(partner) and partner != watcher
  claim if game.after(actor, step) returns turn and turn.response is :events(events) {
    turn.game.looks_like(game, watcher) and every event in events { not event.is_seen_by(watcher) }
  }

  if step is :sign(other, number) | :drop(other, number) {
    deals.outsiders_see_nothing(
      game.book,
      watcher,
      actor,
      other,
      number,
      game.author,
      game.outlook(),
    )
  }
}

// The watcher's own step goes the same way in both games. Another thief may be refused in just one.
pub spec fn Turn.looks_like(self, other: Turn, actor: Seat, watcher: Seat) -> Bool {
  if actor == watcher or (@response is :events(_) and other.response is :events(_)) {
    @response == other.response and @game.looks_like(other.game, watcher)
  }
}

pub proof fn own_dealing_tells_nothing(a: Game, b: Game, watcher: Seat, actor: Seat, step: Step) {
  require a.looks_like(b, watcher),
    step.partner() is some(partner) and (watcher == actor or watcher == partner)
  claim if a.after(actor, step) returns x and b.after(actor, step) returns y {
    x.looks_like(y, actor, watcher)
  }

  match step {
    :offer(taker, given, asked) => deals.offering_tells_nothing(
      a.book,
      b.book,
      watcher,
      Offer { maker: actor, taker, given, asked },
      a.outlook(),
    )
    :sign(maker, number) => deals.signing_tells_nothing(
      a.book,
      b.book,
      watcher,
      actor,
      maker,
      number,
      a.author,
      a.outlook(),
    )
    :drop(other, number) =>
      deals.dropping_tells_nothing(a.book, b.book, watcher, actor, other, number)
    else => {}
  }
}

pub proof fn open_moves_tell_nothing(a: Game, b: Game, watcher: Seat, actor: Seat, step: Step) {
  require a.looks_like(b, watcher), step is :ready | :propose(_)
  claim if a.after(actor, step) returns x and b.after(actor, step) returns y {
    x.looks_like(y, actor, watcher)
  }

  deals.lapsing_tells_nothing(a.book, b.book, watcher)
}

// The totals of the latest count.
pub spec fn Game.totals(self) -> (Int, Int) {
  poll = @polls.last() else return (0, 0)
  (poll.ballots.count(ballot => ballot == :yes), poll.ballots.count(ballot => ballot == :no))
}

// The voter may vote one way in the first game, and the other way in the second.
pub proof fn a_vote_tells_only_totals(
  a: Game,
  b: Game,
  watcher: Seat,
  voter: Seat,
  in_a: Vote,
  in_b: Vote,
) {
  require a.looks_like(b, watcher), voter != watcher or in_a == in_b
  claim if a.after(voter, :vote(in_a)) returns x and b.after(voter, :vote(in_b)) returns y {
    if x.game.polls == a.polls or x.game.totals() == y.game.totals() {
      x.looks_like(y, voter, watcher)
    }
  }

  deals.same_duties(a.book, b.book, watcher)
  deals.lapsing_tells_nothing(a.book, b.book, watcher)
}

pub proof fn a_timeout_tells_only_totals(a: Game, b: Game, watcher: Seat, actor: Seat) {
  require a.looks_like(b, watcher)
  claim if a.after(actor, :time_out) returns x and b.after(actor, :time_out) returns y {
    if a.phase is not :voting(_, _) or x.game.totals() == y.game.totals() {
      x.looks_like(y, watcher, watcher)
    }
  }

  deals.lapsing_tells_nothing(a.book, b.book, watcher)
}

// Either it's the same step, and one that the watcher may know of, or they're another's two votes.
pub spec fn Step.looks_like(self, other: Step, actor: Seat, watcher: Seat) -> Bool {
  if actor == watcher { return self == other }
  if self is :vote(_) { return other is :vote(_) }
  self == other and (@partner() is none or @partner() == watcher)
}

pub proof fn a_step_tells_only_totals(
  a: Game,
  b: Game,
  watcher: Seat,
  actor: Seat,
  in_a: Step,
  in_b: Step,
) {
  require a.looks_like(b, watcher), in_a.looks_like(in_b, actor, watcher)
  claim if a.after(actor, in_a) returns x and b.after(actor, in_b) returns y {
    if x.game.totals() == y.game.totals() { x.looks_like(y, actor, watcher) }
  }

  match in_a {
    :offer(_, _, _) | :sign(_, _) | :drop(_, _) =>
      own_dealing_tells_nothing(a, b, watcher, actor, in_a)
    :ready | :propose(_) => open_moves_tell_nothing(a, b, watcher, actor, in_a)
    :vote(vote) => if in_b is :vote(other) {
      a_vote_tells_only_totals(a, b, watcher, actor, vote, other)
    }
    :time_out => a_timeout_tells_only_totals(a, b, watcher, actor)
  }
}

pub proof fn refusals_agree(a: Game, b: Game, watcher: Seat, step: Step) {
  require a.looks_like(b, watcher)
  claim if a.after(watcher, step) returns x
      and b.after(watcher, step) returns y
      and x.response is not :events(_) {
    x.response == y.response
  }

  match step {
    :offer(_, _, _) | :sign(_, _) | :drop(_, _) =>
      own_dealing_tells_nothing(a, b, watcher, watcher, step)
    :ready | :propose(_) => open_moves_tell_nothing(a, b, watcher, watcher, step)
    :vote(vote) => a_vote_tells_only_totals(a, b, watcher, watcher, vote, vote)
    :time_out => {}
  }
}
