// Proves that a computer can't cheat, and that its steps keep the same secrets as a person's.
// Nothing runs this code.
part of gang

// The games may differ in all that a person in this seat wouldn't know, and so may the other moods.
pub proof fn a_computer_never_cheats(a: Gang, b: Gang, seat: Seat, task: Task) {
  require a.members == b.members
  require every round: Seat {
    a.moods.get(seat * thief_count + round) == b.moods.get(seat * thief_count + round)
  }

  claim if a.game is some(one)
      and b.game is some(another)
      and one.looks_like_so_far(another, seat)
      and a.computer_in(seat).steps(task) returns x
      and b.computer_in(seat).steps(task) returns y {
    x == y
  }

  if a.game is some(one) and b.game is some(another) and one.looks_like_so_far(another, seat) {
    game.views_agree(one, another, seat)
  }
}

pub fn Gang.after_step(self, seat: Seat, step: Step, now: MonotonicTime) -> Exchange? {
  var gang = copy self
  letters = gang.take_step(seat, step, now) catch _ { return none }
  Exchange { gang, reply: :sent(letters) }
}

proof fn a_step_is_reported(gang: Gang, actor: Seat, step: Step, now: MonotonicTime) {
  claim if gang.after_step(actor, step, now) returns some(x) {
    gang.game is some(playing)
      and playing.after(actor, step) returns _
      and playing.after(actor, step).response is :events(events)
      and x.gang == gang.moved_to(playing.after(actor, step).game, now)
      and x.gang.report(events, now) returns _
      and x.reply == :sent(x.gang.report(events, now))
  }
}

// The two steps are the same, unless they're a yes and a no.
pub proof fn a_computers_step_tells_only_totals(
  a: Gang,
  b: Gang,
  client: ClientId,
  watcher: Seat,
  actor: Seat,
  in_a: Step,
  in_b: Step,
  now: MonotonicTime,
) {
  require a.looks_like(b, watcher), a.has_seated(client, watcher)
  require in_a.looks_like(in_b, actor, watcher)
  claim if a.after_step(actor, in_a, now) returns some(x)
      and b.after_step(actor, in_b, now) returns some(y)
      and x.gang.has_kept_pace_with(y.gang) {
    x.looks_like(y, client, client, watcher)
  }

  a_step_is_reported(a, actor, in_a, now)
  a_step_is_reported(b, actor, in_b, now)
  if a.after_step(actor, in_a, now) returns some(x)
      and b.after_step(actor, in_b, now) returns some(y)
      and x.gang.has_kept_pace_with(y.gang)
      and a.game is some(first)
      and b.game is some(second)
      and first.after(actor, in_a).response is :events(events) {
    game.a_step_tells_only_totals(first, second, watcher, actor, in_a, in_b)
    game.views_agree(first, second, watcher)
    game.views_agree(first.after(actor, in_a).game, second.after(actor, in_b).game, watcher)
    reports_agree(x.gang, y.gang, client, watcher, events, now)
  }
}

pub proof fn computers_deal_in_silence(
  gang: Gang,
  client: ClientId,
  watcher: Seat,
  actor: Seat,
  step: Step,
  now: MonotonicTime,
) {
  require gang.has_seated(client, watcher), actor != watcher
  require step.partner() is some(partner) and partner != watcher
  claim if gang.after_step(actor, step, now) returns some(x) {
    x.reply is :sent(letters)
      and mail(letters, client).is_empty()
      and x.gang.looks_like(gang, watcher)
  }

  a_step_is_reported(gang, actor, step, now)
  if gang.after_step(actor, step, now) returns some(x)
      and gang.game is some(playing)
      and playing.after(actor, step).response is :events(events) {
    game.others_deal_unseen(playing, watcher, actor, step)
    game.views_agree(playing.after(actor, step).game, playing, watcher)
    report_is_own_news(x.gang, client, watcher, events, now)
  }
}
