// Carries the proofs in moves.stet through to the text that a connection is sent. Nothing runs this
// code.
part of gang

// The two gangs differ only in what their games hide from the watcher.
spec fn Gang.looks_like(self, other: Gang, watcher: Seat) -> Bool {
  @game is some(one)
    and other.game is some(another)
    and one.looks_like(another, watcher)
    and self == Gang { ..other, game: @game }
}

spec fn Gang.is_playing(self) -> Bool { @game is some(playing) and not playing.is_over() }

// This connection is in that seat, and in no other.
spec fn Gang.has_seated(self, client: ClientId, watcher: Seat) -> Bool {
  @members.size == thief_count
    and every seat: Seat { (@members[seat].client == client) == (seat == watcher) }
}

spec fn mail(letters: [Letter], client: ClientId) -> [Letter] {
  letters.filter(letter => letter.client == client)
}

proof fn briefing_is_own(gang: Gang, client: ClientId, watcher: Seat, now: MonotonicTime) {
  require gang.has_seated(client, watcher)
  claim if gang.briefing(now) returns letters {
    gang.briefing_for(watcher, now) returns _
      and mail(letters, client) == gang.briefing_for(watcher, now)
  }

  if gang.briefing(now) returns letters {
    prove every seat: Seat {
      own = gang.briefing_for(seat, now)
      mail(own, client) == if seat == watcher { own } else { [] }
    }

    prove letters
      == gang.briefing_for(0, now)
        + gang.briefing_for(1, now)
        + gang.briefing_for(2, now)
        + gang.briefing_for(3, now)
        + gang.briefing_for(4, now)
  }
}

pub proof fn the_start_tells_nothing(
  a: Gang,
  b: Gang,
  client: ClientId,
  watcher: Seat,
  now: MonotonicTime,
) {
  require a.looks_like(b, watcher), a.has_seated(client, watcher)
  claim if a.briefing(now) returns x and b.briefing(now) returns y {
    mail(x, client) == mail(y, client)
  }

  briefing_is_own(a, client, watcher, now)
  briefing_is_own(b, client, watcher, now)
  narrators_agree(a, b, watcher, now)
}

// Until the end, a report gives each connection just the news for its own seat.
proof fn report_is_own_news(
  gang: Gang,
  client: ClientId,
  watcher: Seat,
  events: List<Event>,
  now: MonotonicTime,
) {
  require gang.has_seated(client, watcher), gang.is_playing()
  claim if gang.report(events, now) returns letters {
    gang.news_for(watcher, events, now) returns _
      and mail(letters, client) == gang.news_for(watcher, events, now)
  }

  if gang.report(events, now) returns letters {
    prove every seat: Seat {
      news = gang.news_for(seat, events, now)
      mail(news, client) == if seat == watcher { news } else { [] }
    }

    prove letters
      == gang.news_for(0, events, now)
        + gang.news_for(1, events, now)
        + gang.news_for(2, events, now)
        + gang.news_for(3, events, now)
        + gang.news_for(4, events, now)
  }
}

pub proof fn reports_agree(
  a: Gang,
  b: Gang,
  client: ClientId,
  watcher: Seat,
  events: List<Event>,
  now: MonotonicTime,
) {
  require a.looks_like(b, watcher), a.has_seated(client, watcher), a.is_playing()
  claim if a.report(events, now) returns x and b.report(events, now) returns y {
    mail(x, client) == mail(y, client)
  }

  report_is_own_news(a, client, watcher, events, now)
  report_is_own_news(b, client, watcher, events, now)
  narrators_agree(a, b, watcher, now)
}

proof fn narrators_agree(a: Gang, b: Gang, watcher: Seat, now: MonotonicTime) {
  require a.looks_like(b, watcher)
  claim if a.narrator(watcher, now) returns x and b.narrator(watcher, now) returns y { x == y }

  if a.game is some(one) and b.game is some(another) { game.views_agree(one, another, watcher) }
}

pub type Reply = sent(List<Letter>) | refused(Mistake)
pub data Exchange { gang: Gang, reply: Reply }

pub fn Gang.after_play(self, typist: ClientId, move: Move, now: MonotonicTime) -> Exchange {
  var gang = copy self
  letters = gang.play(typist, move, now) catch mistake {
    return Exchange { gang, reply: :refused(mistake) }
  }

  Exchange { gang, reply: :sent(letters) }
}

pub fn Gang.after_resume(self, newcomer: ClientId, token: Str, now: MonotonicTime) -> Exchange {
  var gang = copy self
  letters = gang.resume(newcomer, token, now)
  Exchange { gang, reply: :sent(letters) }
}

spec fn Exchange.looks_like(
  self,
  other: Exchange,
  typist: ClientId,
  client: ClientId,
  watcher: Seat,
) -> Bool {
  match (@reply, other.reply) {
    (:sent(x), :sent(y)) =>
      mail(x, client) == mail(y, client) and @gang.looks_like(other.gang, watcher)
    else => typist != client or @reply == other.reply
  }
}

pub proof fn looking_tells_nothing(
  a: Gang,
  b: Gang,
  client: ClientId,
  watcher: Seat,
  typist: ClientId,
  move: Move,
  now: MonotonicTime,
) {
  require a.looks_like(b, watcher), a.has_seated(client, watcher), move is not :act(_)
  claim if a.after_play(typist, move, now) returns x and b.after_play(typist, move, now) returns y {
    x.looks_like(y, typist, client, watcher)
  }

  narrators_agree(a, b, watcher, now)
}

pub proof fn resuming_tells_nothing(
  a: Gang,
  b: Gang,
  client: ClientId,
  watcher: Seat,
  newcomer: ClientId,
  token: Text,
  now: MonotonicTime,
) {
  require a.looks_like(b, watcher)
  claim if a.after_resume(newcomer, token, now) returns x
      and b.after_resume(newcomer, token, now) returns y
      and x.gang.has_seated(client, watcher) {
    x.looks_like(y, newcomer, client, watcher)
  }

  if a.game is some(one) and b.game is some(another) { game.views_agree(one, another, watcher) }
}
