// Gives a gang's computers their turns, and takes their steps by the same path as a person's.
part of gang

import ./computer { Computer, Mood, Task }

// A mood for each seat in each round.
pub const mood_count = thief_count * thief_count

// Makes every move that the computers have to make, so that the game waits only for people.
pub fn Gang.move_computers(edit self, now: MonotonicTime) -> List<Letter> {
  claim terminates
  claim @members == old @members
  claim before Gang.take_step(gang, actor, _, _) {
    gang.members[actor].player is :computer | :handed_over(_)
  }

  if @game is none { return [] }
  var letters = List<Letter>()
  computers = @computers()

  // With no person to wait for, one pass may end the bargaining, and each of the rest plays a
  // round.
  for _ in 0..1 + thief_count {
    for task in Task.all {
      for seat in computers { letters.append(@do_task(seat, task, now)) }
    }

    if not @awaits_a_computer() { return letters }
  }

  panic("computers finish a round in each pass")
}

fn Gang.awaits_a_computer(self) -> Bool {
  @game is some(playing) and playing.awaited().any(seat => @members[seat].is_played_by_computer())
}

fn Gang.do_task(edit self, seat: Seat, task: Task, now: MonotonicTime) -> List<Letter> {
  var letters = List<Letter>()
  for step in @computer_in(seat).steps(task) {
    letters.append(@try_step(seat, step, now))
    if step is :offer(taker, _, _) and @members[taker].is_played_by_computer() {
      for answer in @computer_in(taker).steps(:answer_offer) {
        letters.append(@try_step(taker, answer, now))
      }
    }
  }

  letters
}

// Like a person, a computer finds out that its deals forbid an offer by being refused.
fn Gang.try_step(edit self, seat: Seat, step: Step, now: MonotonicTime) -> List<Letter> {
  @take_step(seat, step, now) catch _ {
    if step is not :offer(_, _, _) { panic("a computer's other steps are legal") }
    []
  }
}

fn Gang.computer_in(self, seat: Seat) -> Computer {
  playing = @game else panic("the game has begun")
  view = playing.view(seat)
  Computer { mood: @moods[seat * thief_count + view.author], view, computers: @computers() }
}
