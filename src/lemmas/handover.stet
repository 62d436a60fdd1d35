// Proves that a seat is handed to a computer only when its own thief asks, and never handed back.
// Nothing runs this code.
part of gang

pub fn Gang.after_hand_over(self, typist: ClientId, moods: [Mood], now: MonotonicTime) -> Exchange {
  var gang = copy self
  letters = gang.hand_over(typist, moods, now) catch mistake {
    return Exchange { gang, reply: :refused(mistake) }
  }

  Exchange { gang, reply: :sent(letters) }
}

// Any thief in a game can hand over once. That changes no other seat, and leaves the clock alone.
pub proof fn auto_hands_over_own_seat(
  gang: Gang,
  typist: ClientId,
  seat: Seat,
  moods: List<Mood>,
  now: MonotonicTime,
) {
  require gang.has_seated(typist, seat)
  claim if gang.after_hand_over(typist, moods, now) returns x {
    if gang.game is not none and gang.members[seat].player is :person(token) {
      watcher = Member { ..gang.members[seat], player: :handed_over(token) }
      x.reply is :sent(_)
        and x.gang.members == gang.members.with_item_at(seat, watcher)
        and x.gang.has_clock_of(gang)
    } else {
      x.reply is :refused(_) and x.gang == gang
    }
  }
}

spec fn Gang.has_clock_of(self, other: Gang) -> Bool {
  @pace == other.pace
    and @phase_began == other.phase_began
    and @game?.phases_left() == other.game?.phases_left()
}

spec fn Gang.has_players_of(self, other: Gang) -> Bool {
  @members.size == other.members.size
    and every at, member in @members { member.player == other.members[at].player }
}

pub proof fn nothing_else_changes_who_plays(
  gang: Gang,
  client: ClientId,
  move: Move,
  token: Text,
  now: MonotonicTime,
) {
  require gang.game is not none
  claim if gang.after_play(client, move, now) returns x { x.gang.has_players_of(gang) }
  claim if gang.after_leave(client) returns x { x.gang.has_players_of(gang) }
  claim if gang.after_resume(client, token, now) returns x { x.gang.has_players_of(gang) }
  claim if gang.after_time_out(now) returns x { x.gang.has_players_of(gang) }
}

pub proof fn a_watcher_changes_nothing(
  gang: Gang,
  typist: ClientId,
  seat: Seat,
  move: Move,
  now: MonotonicTime,
) {
  require gang.has_seated(typist, seat), gang.members[seat].player is :handed_over(_)
  claim if gang.after_play(typist, move, now) returns x {
    x.gang == gang and if move is :act(_) { x.reply is :refused(_) }
  }
}
