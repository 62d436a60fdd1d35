// The rules of one game. Its secrets are private to this module, and leave it only in a `View`,
// or in the `Ending`.
part secrecy/moves

import random
import ./deals { Book, Deal, Objection, Offer, Pledge }
import ./loot {
  Ballots, Jewel, Outcome, Outlook, Seat, Split, Values, Vote, jewel_count, seats, thief_count,
}
import ./reckoning { Ending, Poll }

pub type Refusal =
  | not_bargaining
  | already_ready
  | not_your_turn
  | too_early
  | already_proposed
  | incomplete_split
  | nothing_to_vote_on
  | no_vote
  | already_voted
  | promised(Vote)
  | no_deals_now
  | game_over

// Every way that a game can change. Add a case for each new one.
pub type Step =
  | offer(taker: Seat, given: Pledge, asked: Pledge)
  | sign(maker: Seat, number: Int)
  | drop(other: Seat, number: Int)
  | ready
  | propose(Split)
  | vote(Vote)
  | time_out

pub data Tally { yes: Int, no: Int }

pub type Event =
  | readied(Seat)
  | offered(Deal)
  | signed(Deal)
  | dropped(by: Seat, deal: Deal)
  | bargaining_ended
  | proposed(Split)
  | voted(Seat)
  // The tally is none if nothing was proposed.
  | rejected(author: Seat, tally: Tally?, lost: Jewel)
  | accepted(author: Seat, tally: Tally)
  | round_began

pub fn Event.is_seen_by(self, seat: Seat) -> Bool {
  match self {
    :offered(deal) | :signed(deal) | :dropped(_, deal) => deal.offer.involves(seat)
    :readied(_) | :bargaining_ended | :proposed(_) | :voted(_) => true
    :rejected(_, _, _) | :accepted(_, _) | :round_began => true
  }
}

type Phase =
  | bargaining(is_ready: [Bool; thief_count])
  | proposing
  | voting(split: Split, ballots: Ballots)
  | over(Outcome)

const fresh_round: Phase = :bargaining([false; thief_count])

// All of the jewels, in the order that rejections lose them.
type LossOrder = List<Jewel>
  where it.size == jewel_count
    and Jewel.all.all(jewel => it.has(jewel))
    and every at, jewel in it { not it[..at].has(jewel) }

pub type Game {
  values: [Values; thief_count],
  loss_order: LossOrder,
  author: Seat = 0,  // whose turn it is, which is also the number of rejections before it
  phase: Phase = fresh_round,
  book: Book = Book.new(),
  polls: List<Poll> = [],
}
  // Nobody can be made to vote both ways, or to pay more than they have.
  claim @book.can_be_kept(Outlook { lost: @loss_order[..@author], at_stake: @loss_order[@author] })
  // No open offer has a vote whose condition is known to be impossible, whenever it was made.
  claim every deal in @book.deals {
    deal.is_signed() or deal.offer.has_no_empty_vote(Outlook {
      lost: @loss_order[..@author],
      at_stake: @loss_order[@author],
    })
  }
  // No ballot breaks a promise, and an offer that wasn't signed in time binds nobody.
  claim if @phase is :voting(split, ballots) {
    keeps_promises(ballots, @book, @author, split) and @book.deals.all(deal => deal.is_signed())
  }
  // A signed deal is never changed or torn up.
  claim every method {
    every deal in old @book.deals {
      if deal.is_signed() { @book.deals.has(deal) }
    }
  }
  // A proposal gives each jewel that's left to a thief, and a rejected author has no say in it.
  claim if @phase is :voting(split, ballots) {
    split.is_complete(@loss_order[..@author]) and every seat in 0..@author { ballots[seat] is none }
  }
  // In the end, either a proposal gave out all that was left, or nobody gets anything.
  claim if @phase is :over(outcome) {
    outcome == Outcome {}
      or (outcome.author == @author and outcome.split.is_complete(@loss_order[..@author]))
  }
  // A lost jewel or vote never comes back.
  claim every method { @loss_order == old @loss_order and @author >= old @author }
  // Ballots that were counted are kept for the end.
  claim every method {
    @polls.size >= old @polls.size and @polls[..old @polls.size] == old @polls
  }
  // Nobody's values ever change.
  claim every method { @values == old @values }
  // No move takes the game back to an earlier phase.
  claim every method { @phases_left() <= old @phases_left() }

spec fn keeps_promises(ballots: Ballots, book: Book, author: Seat, split: Split) -> Bool {
  every seat: Seat, vote: Vote {
    if book.binds(seat, vote, author, split) { ballots[seat] is none or ballots[seat] == vote }
  }
}

pub fn Game.new(edit rng: random.Rng) -> Game {
  var loss_order = copy Jewel.all[..]
  rng.shuffle(edit loss_order)
  Game.start(loot.draw_values(edit rng), loss_order)
}

pub fn Game.start(values: [Values; thief_count], take loss_order: List<Jewel>) -> Game {
  // allow(slow-guard): it checks seven jewels, once in a game.
  Game { values, loss_order }
}

pub fn Game.is_over(self) -> Bool { @phase is :over(_) }

// The most phases that the game can still have, counting this one.
pub fn Game.phases_left(self) -> Size {
  claim (result == 0) == @is_over()
  claim result <= 15

  in_later_rounds = 3 * (thief_count - 1 - @author)
  match @phase {
    :bargaining(_) => in_later_rounds + 3
    :proposing => in_later_rounds + 2
    :voting(_, _) => in_later_rounds + 1
    :over(_) => 0
  }
}

fn Game.lost(self) -> [Jewel] { @loss_order[..@author] }

fn Game.outlook(self) -> Outlook { Outlook { lost: @lost(), at_stake: @loss_order[@author] } }

// Those before the author have had their own proposals rejected.
fn Game.has_vote(self, seat: Seat) -> Bool { seat >= @author }

// This is checked against its model, `Game.after` in secrecy/moves.stet. Keep the two apart.
pub fn Game.take_step(edit self, actor: Seat, step: Step) -> List<Event> fails Refusal | Objection {
  match step {
    :offer(taker, given, asked) => [@offer(Offer { maker: actor, taker, given, asked })]
    :sign(maker, number) => [@sign(actor, maker, number)]
    :drop(other, number) => [@drop(actor, other, number)]
    :ready => @ready(actor)
    :propose(split) => @propose(actor, split)
    :vote(vote) => @vote(actor, vote)
    :time_out => @time_out()
  }
}

pub fn Game.offer(edit self, offer: Offer) -> Event fails Refusal | Objection {
  claim if succeeds {
    result is :offered(deal) and deal.offer == offer and @book.deals == old @book.deals + [deal]
  }

  claim if succeeds { is_between(offer.maker, offer.taker, result, old self, self) }
  claim self == Game { ..old self, book: @book }
  claim @book.signed() == (old @book).signed()

  @check_can_deal()
  :offered(@book.offer(offer, @outlook()))
}

pub fn Game.sign(edit self, taker: Seat, maker: Seat, number: Int) -> Event
    fails Refusal | Objection {
  claim if succeeds { is_between(maker, taker, result, old self, self) }
  claim self == Game { ..old self, book: @book }
  claim if succeeds {
    result is :signed(deal)
      and @book.deals.has(deal)
      and deal.signed_in == @author
      and (deal.offer.taker, deal.offer.maker, deal.number) == (taker, maker, number)
  }

  @check_can_deal()
  :signed(@book.sign(taker, maker, number, @author, @outlook()))
}

pub fn Game.drop(edit self, seat: Seat, other: Seat, number: Int) -> Event
    fails Refusal | Objection {
  claim if succeeds { is_between(seat, other, result, old self, self) }
  claim self == Game { ..old self, book: @book }
  claim @book.signed() == (old @book).signed()

  @check_can_deal()
  :dropped(seat, @book.drop(seat, other, number))
}

// Nobody but these two is told of the event, or can see that anything has changed.
spec fn is_between(a: Seat, b: Seat, event: Event, before: Game, after: Game) -> Bool {
  every seat: Seat {
    if seat != a and seat != b {
      not event.is_seen_by(seat) and after.view(seat) == before.view(seat)
    }
  }
}

fn Game.check_can_deal(self) {
  match @phase {
    :bargaining(_) | :proposing => {}
    :voting(_, _) => fail Refusal.no_deals_now
    :over(_) => fail Refusal.game_over
  }
}

// The author has to wait for everyone, or could rush a vote before anyone has made a deal.
pub fn Game.ready(edit self, seat: Seat) -> List<Event> fails Refusal {
  claim succeeds == (old @phase is :bargaining(was_ready) and not was_ready[seat])
  claim @author == old @author and @book == old @book
  claim if succeeds and old @phase is :bargaining(was_ready) {
    if every other: Seat { other == seat or was_ready[other] } {
      @phase is :proposing
    } else {
      @phase is :bargaining(now_ready) and now_ready[..] == was_ready.with_item_at(seat, true)
    }
  } else {
    self == old self
  }

  :bargaining(before) = @phase else fail Refusal.not_bargaining
  if before[seat] { fail Refusal.already_ready }
  var is_ready = before
  is_ready[seat] = true
  if is_ready.has(false) {
    @phase = :bargaining(is_ready)
    return [:readied(seat)]
  }

  @phase = :proposing
  [:readied(seat), :bargaining_ended]
}

pub fn Game.propose(edit self, seat: Seat, split: Split) -> List<Event> fails Refusal {
  claim succeeds
    == (seat == old @author and old @phase is :proposing and split.is_complete(@lost()))
  claim if succeeds {
    @author == old @author
      and @phase == :voting(split, [none; thief_count])
      and @book == (old @book).without_open_offers()
  } else {
    self == old self
  }

  if seat != @author { fail Refusal.not_your_turn }
  match @phase {
    :bargaining(_) => fail Refusal.too_early
    :proposing => {}
    :voting(_, _) => fail Refusal.already_proposed
    :over(_) => fail Refusal.game_over
  }

  if not split.is_complete(@lost()) { fail Refusal.incomplete_split }
  @book.drop_open_offers()
  @phase = :voting(split, [none; thief_count])
  [:proposed(split)]
}

pub fn Game.vote(edit self, seat: Seat, vote: Vote) -> List<Event> fails Refusal {
  // Any thief who still has a vote may cast it once, either way, unless they promised otherwise.
  claim succeeds
    == (old @phase is :voting(split, cast)
      and seat >= old @author
      and cast[seat] is none
      and every promised: Vote {
        if (old @book).binds(seat, promised, old @author, split) { vote == promised }
      })

  // It's kept as it was cast, and the last one brings on the count.
  claim if succeeds and old @phase is :voting(split, cast) {
    all_cast = with_ballot(cast, seat, vote)
    if every voter in old @author..thief_count { all_cast[voter] is not none } {
      was_counted(split, all_cast, old self, self, result[1..])
    } else {
      @phase == :voting(split, all_cast)
        and @author == old @author
        and @book == old @book
        and result == [:voted(seat)]
    }
  } else {
    self == old self
  }

  :voting(split, before) = @phase else fail Refusal.nothing_to_vote_on
  if not @has_vote(seat) { fail Refusal.no_vote }
  if before[seat] is not none { fail Refusal.already_voted }
  if @promised_vote(seat) is some(promised) and vote != promised { fail Refusal.promised(promised) }
  var ballots = before
  ballots[seat] = vote
  @phase = :voting(split, ballots)
  var events: List<Event> = [:voted(seat)]
  if @awaited().is_empty() { events.append(@count_votes(split, ballots)) }
  events
}

spec fn with_ballot(cast: Ballots, seat: Seat, vote: Vote) -> Ballots {
  var ballots = cast
  ballots[seat] = vote
  ballots
}

// Ends the phase without those who haven't acted.
pub fn Game.time_out(edit self) -> List<Event> {
  claim @is_over() or @phases_left() < old @phases_left()
  claim if (old self).is_over() { self == old self and result == [] }
  claim if old @phase is :bargaining(_) {
    self == Game { ..old self, phase: :proposing } and result == [:bargaining_ended]
  }

  claim if old @phase is :proposing { was_rejected(none, old self, self, result) }

  // The votes that were cast stand, and a silent thief casts any vote that they promised.
  claim if old @phase is :voting(split, cast) {
    @polls.last() is some(poll)
      and was_counted(split, poll.ballots, old self, self, result)
      and keeps_promises(poll.ballots, old @book, old @author, split)
      and every seat: Seat {
        (poll.ballots[seat] is none) == (seat < old @author)
          and (cast[seat] is none or poll.ballots[seat] == cast[seat])
      }
  }

  // Where nothing was promised, the clock votes yes for the author, and for nobody else.
  claim if old @phase is :voting(split, cast) and @polls.last() is some(poll) {
    every seat in old @author..thief_count {
      if cast[seat] is none
          and not (old @book).binds(seat, :yes, old @author, split)
          and not (old @book).binds(seat, :no, old @author, split) {
        (poll.ballots[seat] == :yes) == (seat == old @author)
      }
    }
  }

  match @phase {
    :bargaining(_) => {
      @phase = :proposing
      [:bargaining_ended]
    }
    :proposing => @reject(none)
    :voting(split, cast) => {
      var ballots = cast
      for seat in @author..thief_count {
        if ballots[seat] is none { ballots[seat] = @silent_vote(seat) }
      }

      @phase = :voting(split, ballots)
      @count_votes(split, ballots)
    }
    :over(_) => []
  }
}

fn Game.silent_vote(self, seat: Seat) -> Vote {
  if @promised_vote(seat) is some(vote) { return vote }
  if seat == @author { :yes } else { :no }
}

// How a thief's deals make them vote on the proposal that's on the table.
fn Game.promised_vote(self, seat: Seat) -> Vote? {
  :voting(split, _) = @phase else return none
  if @book.binds(seat, :yes, @author, split) { return :yes }
  if @book.binds(seat, :no, @author, split) { :no } else { none }
}

fn Game.count_votes(edit self, split: Split, ballots: Ballots) -> List<Event> {
  proved require @phase == :voting(split, ballots)
  proved require every seat in @author..thief_count { ballots[seat] is not none }
  claim was_counted(split, ballots, old self, self, result)

  @polls.push(Poll { author: @author, ballots })
  tally = Tally {
    yes: ballots.count(ballot => ballot == :yes),
    no: ballots.count(ballot => ballot == :no),
  }

  if 2 * tally.yes <= thief_count - @author { return @reject(tally) }
  @phase = :over(Outcome { author: @author, split })
  [:accepted(@author, tally)]
}

// More than half of the votes that are left accept a proposal, and nothing else does. The true
// totals are announced, and the ballots are kept for the end.
spec fn was_counted(
  split: Split,
  ballots: Ballots,
  before: Game,
  after: Game,
  events: [Event],
) -> Bool {
  author = before.author
  tally = Tally {
    yes: ballots.count(ballot => ballot == :yes),
    no: ballots.count(ballot => ballot == :no),
  }

  if after.polls != before.polls + [Poll { author, ballots }] { return false }
  if 2 * tally.yes <= thief_count - author { return was_rejected(tally, before, after, events) }
  after.phase == :over(Outcome { author, split })
    and after.book == before.book
    and events == [:accepted(author, tally)]
}

// The author's vote is gone, and so is the jewel that the thieves were told was at stake. With the
// last vote, all of the jewels go.
spec fn was_rejected(tally: Tally?, before: Game, after: Game, events: [Event]) -> Bool {
  rejection = Event.rejected(before.author, tally, before.at_stake())
  if after.book != before.book.without_open_offers() { return false }
  if before.author == thief_count - 1 {
    return after.author == before.author
      and after.phase == :over(Outcome {})
      and events == [rejection]
  }

  after.author == before.author + 1
    and after.lost() == before.lost() + [before.at_stake()]
    and after.phase == fresh_round
    and events == [rejection, :round_began]
}

spec fn Game.at_stake(self) -> Jewel { @loss_order[@author] }

fn Game.reject(edit self, tally: Tally?) -> List<Event> {
  proved require not @is_over()
  claim was_rejected(tally, old self, self, result)

  @book.drop_open_offers()
  rejection = Event.rejected(@author, tally, @loss_order[@author])
  if @author == thief_count - 1 {
    @phase = :over(Outcome {})
    return [rejection]
  }

  @author += 1
  @phase = fresh_round
  [rejection, :round_began]
}

// Those who have yet to act in this phase.
pub fn Game.awaited(self) -> List<Seat> {
  match @phase {
    :bargaining(is_ready) => seats.filter(seat => not is_ready[seat])
    :proposing => [@author]
    :voting(_, ballots) => seats.filter(seat => @has_vote(seat) and ballots[seat] is none)
    :over(_) => []
  }
}

pub type Stage = bargaining | proposing | voting(Split) | over

pub fn Game.stage(self) -> Stage {
  match @phase {
    :bargaining(_) => :bargaining
    :proposing => :proposing
    :voting(split, _) => :voting(split)
    :over(_) => :over
  }
}

// All that one thief may know before the end.
pub data View {
  seat: Seat,
  values: Values,
  author: Seat,
  stage: Stage,
  awaited: List<Seat>,
  lost: List<Jewel>,
  at_stake: Jewel,
  deals: List<Deal>,
  promised_vote: Vote?,
}

pub fn Game.view(self, seat: Seat) -> View {
  claim result.values == @values[seat]
  claim every deal in result.deals { deal.offer.maker == seat or deal.offer.taker == seat }
  claim result.author == @author and result.lost == @loss_order[..@author]

  // The jewel that's announced is the one that a rejection loses, and the gang still has it.
  claim result.at_stake == @at_stake() and not result.lost.has(result.at_stake)

  View {
    seat,
    values: @values[seat],
    author: @author,
    stage: @stage(),
    awaited: @awaited(),
    lost: @lost(),
    at_stake: @loss_order[@author],
    deals: @book.seen_by(seat),
    promised_vote: @promised_vote(seat),
  }
}

// Everything is revealed, but only once the game is over.
pub fn Game.ending(self) -> Ending? {
  claim (result is not none) == @is_over()
  claim if result is some(ending) {
    @phase == :over(ending.outcome)
      and ending.deals == @book.signed()
      and ending.values == @values
      and ending.polls == @polls
  }

  :over(outcome) = @phase else return none
  prove every seat: Seat {
    @book.signed().sum(deal => deal.takes_from(seat, outcome)) <= @book.owed_by(seat, outcome)
  } by {
    deals.settling_is_covered(@book, seat, outcome)
  }

  Ending.new(outcome, @values, @book.signed(), @polls)
}
