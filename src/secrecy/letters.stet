// Carries the proofs in moves.stet through to the text that a connection is sent. Nothing runs this
// code.
//
// Take two gangs that look alike to one thief, the watcher. Each public lemma shows, for one kind
// of change, that the watcher is sent the same in both, and that they still look alike afterward.
// So it holds for a whole game. Add a lemma for each new way that a gang can send letters.
part of gang

// The two gangs differ only in what their games hide from the watcher.
spec fn Gang.looks_like(self, other: Gang, watcher: Seat) -> Bool {
  @game is some(one)
    and other.game is some(another)
    and one.looks_like(another, watcher)
    and self == Gang { ..other, game: @game }
}

spec fn Gang.is_playing(self) -> Bool { @game is some(playing) and not playing.is_over() }

// This connection is in that seat, and in no other.
spec fn Gang.has_seated(self, client: ClientId, watcher: Seat) -> Bool {
  @members.size == thief_count
    and every seat: Seat { (@members[seat].client == client) == (seat == watcher) }
}

spec fn mail(letters: [Letter], client: ClientId) -> [Letter] {
  letters.filter(letter => letter.client == client)
}

proof fn briefing_is_own(gang: Gang, client: ClientId, watcher: Seat, now: MonotonicTime) {
  require gang.has_seated(client, watcher)
  claim if gang.briefing(now) returns letters {
    gang.briefing_for(watcher, now) returns _
      and mail(letters, client) == gang.briefing_for(watcher, now)
  }

  if gang.briefing(now) returns letters {
    prove every seat: Seat {
      own = gang.briefing_for(seat, now)
      mail(own, client) == if seat == watcher { own } else { [] }
    }

    prove letters
      == gang.briefing_for(0, now)
        + gang.briefing_for(1, now)
        + gang.briefing_for(2, now)
        + gang.briefing_for(3, now)
        + gang.briefing_for(4, now)
  }
}

pub proof fn the_start_tells_nothing(
  a: Gang,
  b: Gang,
  client: ClientId,
  watcher: Seat,
  now: MonotonicTime,
) {
  require a.looks_like(b, watcher), a.has_seated(client, watcher)
  claim if a.briefing(now) returns x and b.briefing(now) returns y {
    mail(x, client) == mail(y, client)
  }

  briefing_is_own(a, client, watcher, now)
  briefing_is_own(b, client, watcher, now)
  narrators_agree(a, b, watcher, now)
}

// Until the end, a report gives each connection just the news for its own seat.
proof fn report_is_own_news(
  gang: Gang,
  client: ClientId,
  watcher: Seat,
  events: List<Event>,
  now: MonotonicTime,
) {
  require gang.has_seated(client, watcher), gang.is_playing()
  claim if gang.report(events, now) returns letters {
    gang.news_for(watcher, events, now) returns _
      and mail(letters, client) == gang.news_for(watcher, events, now)
  }

  if gang.report(events, now) returns letters {
    prove every seat: Seat {
      news = gang.news_for(seat, events, now)
      mail(news, client) == if seat == watcher { news } else { [] }
    }

    prove letters
      == gang.news_for(0, events, now)
        + gang.news_for(1, events, now)
        + gang.news_for(2, events, now)
        + gang.news_for(3, events, now)
        + gang.news_for(4, events, now)
  }
}

pub proof fn reports_agree(
  a: Gang,
  b: Gang,
  client: ClientId,
  watcher: Seat,
  events: List<Event>,
  now: MonotonicTime,
) {
  require a.looks_like(b, watcher), a.has_seated(client, watcher), a.is_playing()
  claim if a.report(events, now) returns x and b.report(events, now) returns y {
    mail(x, client) == mail(y, client)
  }

  report_is_own_news(a, client, watcher, events, now)
  report_is_own_news(b, client, watcher, events, now)
  narrators_agree(a, b, watcher, now)
}

proof fn narrators_agree(a: Gang, b: Gang, watcher: Seat, now: MonotonicTime) {
  require a.looks_like(b, watcher)
  claim if a.narrator(watcher, now) returns x and b.narrator(watcher, now) returns y { x == y }

  if a.game is some(one) and b.game is some(another) { game.views_agree(one, another, watcher) }
}

// A claim can't make a call that edits, so each `after_` function makes one on a copy.
pub type Reply = sent(List<Letter>) | refused(Mistake)
pub data Exchange { gang: Gang, reply: Reply }

pub fn Gang.after_play(self, typist: ClientId, move: Move, now: MonotonicTime) -> Exchange {
  var gang = copy self
  letters = gang.play(typist, move, now) catch mistake {
    return Exchange { gang, reply: :refused(mistake) }
  }

  Exchange { gang, reply: :sent(letters) }
}

pub fn Gang.after_resume(self, newcomer: ClientId, token: Str, now: MonotonicTime) -> Exchange {
  var gang = copy self
  letters = gang.resume(newcomer, token, now)
  Exchange { gang, reply: :sent(letters) }
}

// A refusal goes only to the typist, so another thief's may differ.
spec fn Exchange.looks_like(
  self,
  other: Exchange,
  typist: ClientId,
  client: ClientId,
  watcher: Seat,
) -> Bool {
  match (@reply, other.reply) {
    (:sent(x), :sent(y)) =>
      mail(x, client) == mail(y, client) and @gang.looks_like(other.gang, watcher)
    else => typist != client or @reply == other.reply
  }
}

// This covers say, tell, look and deals, whoever types them.
pub proof fn looking_tells_nothing(
  a: Gang,
  b: Gang,
  client: ClientId,
  watcher: Seat,
  typist: ClientId,
  move: Move,
  now: MonotonicTime,
) {
  require a.looks_like(b, watcher), a.has_seated(client, watcher), move is not :act(_)
  claim if a.after_play(typist, move, now) returns x and b.after_play(typist, move, now) returns y {
    x.looks_like(y, typist, client, watcher)
  }

  narrators_agree(a, b, watcher, now)
}

pub proof fn resuming_tells_nothing(
  a: Gang,
  b: Gang,
  client: ClientId,
  watcher: Seat,
  newcomer: ClientId,
  token: Text,
  now: MonotonicTime,
) {
  require a.looks_like(b, watcher)
  claim if a.after_resume(newcomer, token, now) returns x
      and b.after_resume(newcomer, token, now) returns y
      and x.gang.has_seated(client, watcher) {
    x.looks_like(y, newcomer, client, watcher)
  }

  if a.game is some(one) and b.game is some(another) { game.views_agree(one, another, watcher) }
}

// The step that an action asks of the game, or none if its words can't be read.
//
// It's a model of `Gang.read_action`, and `acting_takes_a_step` proves that they agree. Don't merge
// them, or a slip in that function would change the claims that check it too.
fn Gang.step_for(self, seat: Seat, action: Action) -> game.Step? {
  speaker = Speaker { names: @names(), seat }
  match action {
    :offer(name, terms) => {
      offer = Speaker { ..speaker, addressee: speaker.known_thief(name) }.offer(terms)
      game.Step.offer(offer.taker, offer.given, offer.asked)
    }
    :sign(name, number) => :sign(speaker.known_thief(name), number)
    :drop(name, number) => :drop(speaker.known_thief(name), number)
    :ready => :ready
    :propose(text) => :propose(speaker.split(text))
    :vote(vote) => :vote(vote)
  } catch _ {
    return none
  }
}

// The gang once its game has taken a step.
spec fn Gang.moved_to(self, next: Game, now: MonotonicTime) -> Gang {
  Gang {
    ..self,
    game: next,
    phase_began: if @game?.phases_left() == next.phases_left() { @phase_began } else { now },
  }
}

// An action that's accepted takes that step for the typist's own seat, and reports its events.
proof fn acting_takes_a_step(
  gang: Gang,
  typist: ClientId,
  actor: Seat,
  action: Action,
  now: MonotonicTime,
) {
  require gang.has_seated(typist, actor)
  claim if gang.after_play(typist, :act(action), now) returns x and x.reply is :sent(letters) {
    gang.game is some(playing)
      and gang.step_for(actor, action) is some(step)
      and playing.after(actor, step) returns _
      and playing.after(actor, step).response is :events(events)
      and x.gang == gang.moved_to(playing.after(actor, step).game, now)
      and x.gang.report(events, now) returns _
      and letters == x.gang.report(events, now)
  }
}

// Neither game has ended, and their latest votes had the same totals.
spec fn Gang.has_kept_pace_with(self, other: Gang) -> Bool {
  @is_playing()
    and @game is some(one)
    and other.game is some(another)
    and one.totals() == another.totals()
}

// The two actions are the same, unless they're another thief's yes and no.
pub proof fn acting_tells_only_totals(
  a: Gang,
  b: Gang,
  client: ClientId,
  watcher: Seat,
  typist: ClientId,
  actor: Seat,
  in_a: Action,
  in_b: Action,
  now: MonotonicTime,
) {
  require a.looks_like(b, watcher), a.has_seated(client, watcher), a.has_seated(typist, actor)
  claim if a.step_for(actor, in_a) returns some(one)
      and b.step_for(actor, in_b) returns some(another)
      and one.looks_like(another, actor, watcher)
      and a.after_play(typist, :act(in_a), now) returns x
      and b.after_play(typist, :act(in_b), now) returns y
      and x.reply is :sent(_)
      and y.reply is :sent(_)
      and x.gang.has_kept_pace_with(y.gang) {
    x.looks_like(y, typist, client, watcher)
  }

  acting_takes_a_step(a, typist, actor, in_a, now)
  acting_takes_a_step(b, typist, actor, in_b, now)
  if a.step_for(actor, in_a) returns some(one)
      and b.step_for(actor, in_b) returns some(another)
      and one.looks_like(another, actor, watcher)
      and a.after_play(typist, :act(in_a), now) returns x
      and b.after_play(typist, :act(in_b), now) returns y
      and x.reply is :sent(_)
      and y.reply is :sent(_)
      and x.gang.has_kept_pace_with(y.gang)
      and a.game is some(first)
      and b.game is some(second)
      and first.after(actor, one).response is :events(events) {
    game.a_step_tells_only_totals(first, second, watcher, actor, one, another)
    game.views_agree(first, second, watcher)
    game.views_agree(first.after(actor, one).game, second.after(actor, another).game, watcher)
    reports_agree(x.gang, y.gang, client, watcher, events, now)
  }
}

// If the watcher is refused in one gang, they're refused in the other, in the same words.
pub proof fn a_refusal_tells_nothing(
  a: Gang,
  b: Gang,
  client: ClientId,
  watcher: Seat,
  action: Action,
  now: MonotonicTime,
) {
  require a.looks_like(b, watcher), a.has_seated(client, watcher)
  claim if a.after_play(client, :act(action), now) returns x
      and b.after_play(client, :act(action), now) returns y
      and x.reply is :refused(_) {
    x.reply == y.reply and x.gang == a and y.gang == b
  }

  narrators_agree(a, b, watcher, now)
  if a.game is some(first)
      and b.game is some(second)
      and a.step_for(watcher, action) returns some(step) {
    game.refusals_agree(first, second, watcher, step)
    game.refusals_leave_no_trace(first, watcher, step)
    game.refusals_leave_no_trace(second, watcher, step)
  }
}

pub proof fn others_deal_in_silence(
  gang: Gang,
  client: ClientId,
  watcher: Seat,
  typist: ClientId,
  actor: Seat,
  action: Action,
  now: MonotonicTime,
) {
  require gang.has_seated(client, watcher), gang.has_seated(typist, actor), actor != watcher
  claim if gang.step_for(actor, action) returns some(step)
      and step.partner() is some(partner)
      and partner != watcher
      and gang.after_play(typist, :act(action), now) returns x
      and x.reply is :sent(letters) {
    mail(letters, client).is_empty() and x.gang.looks_like(gang, watcher)
  }

  acting_takes_a_step(gang, typist, actor, action, now)
  if gang.step_for(actor, action) returns some(step)
      and step.partner() is some(partner)
      and partner != watcher
      and gang.after_play(typist, :act(action), now) returns x
      and x.reply is :sent(_)
      and gang.game is some(playing)
      and playing.after(actor, step).response is :events(events) {
    game.others_deal_unseen(playing, watcher, actor, step)
    game.views_agree(playing.after(actor, step).game, playing, watcher)
    report_is_own_news(x.gang, client, watcher, events, now)
  }
}

pub fn Gang.after_time_out(self, now: MonotonicTime) -> Exchange {
  var gang = copy self
  letters = gang.time_out(now)
  Exchange { gang, reply: :sent(letters) }
}

pub proof fn time_running_out_tells_only_totals(
  a: Gang,
  b: Gang,
  client: ClientId,
  watcher: Seat,
  now: MonotonicTime,
) {
  require a.looks_like(b, watcher), a.has_seated(client, watcher)
  claim if a.after_time_out(now) returns x
      and b.after_time_out(now) returns y
      and x.gang.has_kept_pace_with(y.gang) {
    x.looks_like(y, client, client, watcher)
  }

  if a.after_time_out(now) returns x
      and b.after_time_out(now) returns y
      and x.gang.has_kept_pace_with(y.gang)
      and a.game is some(first)
      and b.game is some(second)
      and first.after(watcher, :time_out).response is :events(events) {
    game.a_timeout_tells_only_totals(first, second, watcher, watcher)
    reports_agree(x.gang, y.gang, client, watcher, events, now)
  }
}

pub fn Gang.after_leave(self, leaver: ClientId) -> Exchange {
  var gang = copy self
  letters = gang.leave(leaver)
  Exchange { gang, reply: :sent(letters) }
}

pub proof fn leaving_tells_nothing(
  a: Gang,
  b: Gang,
  client: ClientId,
  watcher: Seat,
  leaver: ClientId,
) {
  require a.looks_like(b, watcher)
  claim if a.after_leave(leaver) returns x and b.after_leave(leaver) returns y {
    x.looks_like(y, leaver, client, watcher)
  }
}
