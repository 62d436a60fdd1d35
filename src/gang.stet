// The players who share a hideout, and then a game. A change returns the letters that tell them
// about it.
part players, stand_ins, lemmas/deadlines, lemmas/handover, secrecy/letters, secrecy/computers

import random
import ./command { Action, Mistake, Move }
import ./deals { Objection }
import ./finale { Finale }
import ./game { Event, Game, Refusal, Step }
import ./loot { Seat, seats, thief_count }
import ./phrase { Speaker }
import ./post { ClientId, Letter }
import ./story { Narrator }

// How long a round's bargaining may take, and how long its proposal and its vote may each take.
pub data Pace { bargain_time: Duration, move_time: Duration }

pub type GangId = Int

pub type Gang {
  pub readonly hideout: Text,
  pace: Pace,
  phase_began: MonotonicTime,
  members: List<Member> = [],  // by seat, once the game has begun
  game: Game? = none,
  moods: List<Mood> = [],  // if it has computers
}

pub fn Gang.new(hideout: Str, pace: Pace, now: MonotonicTime) -> Gang {
  Gang { hideout, pace, phase_began: now }
}

pub fn Gang.is_full(self) -> Bool { @members.size == thief_count }

pub fn Gang.clients(self) -> List<ClientId> { @members.filter_map(member => member.client) }

pub fn Gang.tokens(self) -> List<Text> { @members.filter_map(member => member.token()) }

pub fn Gang.is_deserted(self) -> Bool { @clients().is_empty() }

// A game with computers goes on when it's deserted, so that a lone player can come back to it.
pub fn Gang.is_finished(self) -> Bool {
  @game?.is_over() == true
    or (@is_deserted() and not @members.any(member => member.is_played_by_computer()))
}

// The fifth to join starts the game, and `seed` then decides the seats, the values and the losses.
pub fn Gang.join(edit self, member: Member, seed: u64, now: MonotonicTime) -> List<Letter> {
  if @names().has(member.name) {
    fail Mistake { advice: "That name is taken in this hideout." }
  }

  @members.push(member)
  letters = @announce(member.name)
  if @is_full() { return letters + @begin(seed, now) }
  letters + @to(@members.size - 1, "Type start to fill the empty seats with computers.")
}

fn Gang.announce(self, newcomer: Str) -> List<Letter> {
  @to_all("{newcomer} slips into the {@hideout}. {@roll_call()}")
}

fn Gang.begin(edit self, seed: u64, now: MonotonicTime) -> List<Letter> {
  var rng = random.new(seed)
  rng.shuffle(edit @members)
  @game = Game.new(edit rng)
  @phase_began = now
  @briefing(now)
}

fn Gang.briefing(self, now: MonotonicTime) -> List<Letter> {
  seats.flat_map(seat => @briefing_for(seat, now))
}

fn Gang.briefing_for(self, seat: Seat, now: MonotonicTime) -> List<Letter> {
  claim every letter in result { letter.client == @members[seat].client }

  client = @members[seat].client else return []
  token = @members[seat].token() else panic("only a person has a connection")
  greet(client, token, @narrator(seat, now))
}

fn greet(client: ClientId, token: Str, narrator: Narrator) -> List<Letter> {
  claim every letter in result { letter.client == client }

  [
    Letter { client, text: "If you're cut off, connect again and type: resume {token}" },
    Letter { client, text: narrator.opening() },
  ]
}

pub fn Gang.leave(edit self, client: ClientId) -> List<Letter> {
  seat = @seat_of(client)
  name = @members[seat].name
  if @game is none {
    _ = @members.remove(seat)
    return @to_all("{name} leaves. {@roll_call()}")
  }

  @members[seat].client = none
  @to_all("{name} has gone, but their deals stand.")
}

// The connection that's in this token's seat, if there is one.
pub fn Gang.holder_of(self, token: Str) -> ClientId? { @members[@seat_for(token)].client }

pub fn Gang.resume(edit self, client: ClientId, token: Str, now: MonotonicTime) -> List<Letter> {
  seat = @seat_for(token)
  @members[seat].client = client
  narrator = @narrator(seat, now)
  @to_all("{@members[seat].name} is back.")
    + @to(seat, "{narrator.status()}\n{narrator.deal_list()}")
}

pub fn Gang.play(edit self, client: ClientId, move: Move, now: MonotonicTime) -> List<Letter> {
  seat = @seat_of(client)
  name = @members[seat].name
  match move {
    :say(message) => @to_all("{name} says: {message}")
    :tell(other, message) => {
      listener = @seat_named(other)
      if @members[listener].player is :computer {
        fail Mistake { advice: "{other} only listens to offers." }
      }

      if @members[listener].client is none { fail out_of_earshot(other) }
      @to(listener, "{name} whispers: {message}") + @to(seat, "You whisper to {other}: {message}")
    }
    :look if @game is none => @to(seat, @roll_call())
    :look => @to(seat, @narrator(seat, now).status())
    :list_deals if @game is none => fail not_begun()
    :list_deals => @to(seat, @narrator(seat, now).deal_list())
    :act(action) => @take_step(seat, @read_action(seat, action), now) catch e {
      fail match e {
        Mistake(mistake) => mistake
        Refusal(refusal) => Mistake { advice: @narrator(seat, now).explain(refusal) }
        Objection(objection) => Mistake { advice: @narrator(seat, now).object(objection) }
      }
    }
  }
}

// This is checked against its model, `Gang.step_for` in secrecy/letters.stet. Keep the two apart.
fn Gang.read_action(self, seat: Seat, action: Action) -> Step {
  @check_can_act(seat)
  speaker = Speaker { names: @names(), seat }
  match action {
    :offer(name, terms) => {
      offer = Speaker { ..speaker, addressee: speaker.known_thief(name) }.offer(terms)
      :offer(offer.taker, offer.given, offer.asked)
    }
    :sign(name, number) => :sign(speaker.known_thief(name), number)
    :drop(name, number) => :drop(speaker.known_thief(name), number)
    :ready => :ready
    :propose(text) => :propose(speaker.split(text))
    :vote(vote) => :vote(vote)
  }
}

fn Gang.take_step(edit self, seat: Seat, step: Step, now: MonotonicTime) -> List<Letter> {
  edit playing = @game else panic("the game has begun")
  phases_before = playing.phases_left()
  events = playing.take_step(seat, step)
  if playing.phases_left() != phases_before { @phase_began = now }
  @report(events, now)
}

fn not_begun() -> Mistake {
  Mistake { advice: "The game begins when there are five of you." }
}

pub fn out_of_earshot(name: Str) -> Mistake {
  Mistake { advice: "{name} has gone, and can't hear you." }
}

pub fn Gang.is_overdue(self, now: MonotonicTime) -> Bool {
  @game is some(playing) and now >= @deadline(playing)
}

pub fn Gang.time_out(edit self, now: MonotonicTime) -> List<Letter> {
  edit playing = @game else panic("only a game has a deadline")
  events = playing.time_out()
  @phase_began = now
  @to_all("Time is up.") + @report(events, now)
}

fn Gang.deadline(self, playing: Game) -> MonotonicTime {
  @phase_began + if playing.stage() is :bargaining { @pace.bargain_time } else { @pace.move_time }
}

fn Gang.report(self, events: [Event], now: MonotonicTime) -> List<Letter> {
  news = seats.flat_map(seat => @news_for(seat, events, now))
  ending = @game?.ending() else return news
  news + @to_all(Finale { names: @names(), ending }.text())
}

fn Gang.news_for(self, seat: Seat, events: [Event], now: MonotonicTime) -> List<Letter> {
  claim every letter in result { letter.client == @members[seat].client }

  client = @members[seat].client else return []
  narrate(client, @narrator(seat, now), events.filter(event => event.is_seen_by(seat)))
}

fn narrate(client: ClientId, narrator: Narrator, events: [Event]) -> List<Letter> {
  events.map(event => Letter { client, text: narrator.tell(event) })
}

fn Gang.narrator(self, seat: Seat, now: MonotonicTime) -> Narrator {
  claim @game is some(playing) and result.view == playing.view(seat)

  playing = @game else panic("the game has begun")
  time_left = max(@deadline(playing) - now, 0s)  // A deadline is noticed up to a second late.
  Narrator { names: @names(), view: playing.view(seat), time_left, computers: @computers() }
}

fn Gang.names(self) -> List<Text> { @members.map(member => member.name) }

fn Gang.roll_call(self) -> Text {
  "Here: {@names().join(", ")} ({@members.size} of {thief_count})."
}

// Where the next to join will sit, until the game begins.
pub fn Gang.free_seat(self) -> Seat { @members.size }

pub fn Gang.seat_of(self, client: ClientId) -> Seat {
  @members.find_where(member => member.client == client) else panic("the client is a member")
}

pub fn Gang.seat_for(self, token: Str) -> Seat {
  @members.find_where(member => member.token() == token) else panic("the token is a member's")
}

fn Gang.seat_named(self, name: Str) -> Seat {
  @names().find(name) else fail Mistake { advice: "Nobody here has that name." }
}

fn Gang.to(self, seat: Seat, text: Str) -> List<Letter> {
  [Letter { client: @members[seat].client else return [], text }]
}

fn Gang.to_all(self, text: Str) -> List<Letter> {
  @clients().map(client => Letter { client, text })
}
