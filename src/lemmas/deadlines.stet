// Proves that no thief can put off a deadline. Nothing runs this code.
//
// These are lemmas, since a claim on `play`, `resume` or `time_out` itself would hide its body from
// the proofs in secrecy/letters.stet.
part of gang

pub proof fn only_a_new_phase_restarts_the_clock(
  gang: Gang,
  typist: ClientId,
  move: Move,
  now: MonotonicTime,
) {
  claim if gang.game is some(before) and gang.after_play(typist, move, now) returns x {
    x.gang.pace == gang.pace
      and x.gang.game is some(after)
      and after.phases_left() <= before.phases_left()
      and x.gang.phase_began
        == if after.phases_left() < before.phases_left() { now } else { gang.phase_began }
  }
}

pub proof fn coming_and_going_leave_the_game_alone(
  gang: Gang,
  client: ClientId,
  token: Text,
  now: MonotonicTime,
) {
  claim if gang.after_leave(client) returns x { x.gang == Gang { ..gang, members: x.gang.members } }
  claim if gang.after_resume(client, token, now) returns x {
    x.gang == Gang { ..gang, members: x.gang.members }
  }
}

// It makes no difference who is still connected.
pub proof fn every_phase_runs_out(gang: Gang, now: MonotonicTime) {
  require gang.is_playing()
  claim if now >= gang.phase_began + gang.pace.bargain_time
      and now >= gang.phase_began + gang.pace.move_time {
    gang.is_overdue(now)
  }

  claim if gang.game is some(before) and gang.after_time_out(now) returns x {
    x.gang.game is some(after) and after.phases_left() < before.phases_left()
  }
}
