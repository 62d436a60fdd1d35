// Seats computers in a gang, and takes their steps by the same path as a person's.
part of gang

import ./computer { Computer, Mood, Task }

const computer_names: List<Text> = ["crow", "jay", "magpie", "raven", "rook"]

// A mood for each seat in each round.
pub const mood_count = thief_count * thief_count

// Fills the empty seats with computers, and begins the game.
pub fn Gang.start(edit self, seed: u64, moods: [Mood], now: MonotonicTime) -> List<Letter> {
  if @is_full() { fail Mistake { advice: "The game has already begun." } }
  var letters = List<Letter>()
  free_names = computer_names.filter(name => not @names().has(name))
  for name in free_names[..thief_count - @members.size] {
    @members.push(Member { name, token: none, client: none })
    letters.append(@announce("{name} (computer)"))
  }

  @moods = moods
  letters + @begin(seed, now)
}

// Has a computer play the client's seat from now on. `moods` are used if it's the game's first.
pub fn Gang.hand_over(
  edit self,
  client: ClientId,
  moods: [Mood],
  now: MonotonicTime,
) -> List<Letter> {
  seat = @seat_of(client)
  @check_can_act(seat)
  @members[seat].has_handed_over = true
  if @moods.is_empty() { @moods = moods }
  letters = @to_all("{@members[seat].name} hands their seat to a computer.")
  letters + @drop_offers(seat, now)
}

fn Gang.drop_offers(edit self, seat: Seat, now: MonotonicTime) -> List<Letter> {
  claim @members == old @members and @has_clock_of(old self)

  var letters = List<Letter>()
  for deal in @computer_in(seat).view.deals.filter(deal => not deal.is_signed()) {
    invariant @has_clock_of(old self)

    letters.append(@try_step(seat, :drop(deal.offer.partner_of(seat), deal.number), now))
  }

  letters
}

fn Gang.computers(self) -> List<Seat> { seats.filter(seat => @members[seat].is_computer()) }

// Makes every move that the computers have to make, so that the game waits only for people.
pub fn Gang.move_computers(edit self, now: MonotonicTime) -> List<Letter> {
  claim terminates
  claim @members == old @members
  claim before Gang.take_step(gang, actor, _, _) {
    gang.members[actor].token is none or gang.members[actor].has_handed_over
  }

  if @game is none { return [] }
  var letters = List<Letter>()
  computers = @computers()

  // With no person to wait for, one pass may end the bargaining, and each of the rest plays a
  // round.
  for _ in 0..1 + thief_count {
    for task in Task.all {
      for seat in computers { letters.append(@do_task(seat, task, now)) }
    }

    if not @awaits_a_computer() { return letters }
  }

  panic("computers finish a round in each pass")
}

fn Gang.awaits_a_computer(self) -> Bool {
  @game is some(playing) and playing.awaited().any(seat => @members[seat].is_computer())
}

fn Gang.do_task(edit self, seat: Seat, task: Task, now: MonotonicTime) -> List<Letter> {
  var letters = List<Letter>()
  for step in @computer_in(seat).steps(task) {
    letters.append(@try_step(seat, step, now))
    if step is :offer(taker, _, _) and @members[taker].is_computer() {
      for answer in @computer_in(taker).steps(:answer_offer) {
        letters.append(@try_step(taker, answer, now))
      }
    }
  }

  letters
}

// Like a person, a computer finds out that its deals forbid an offer by being refused.
fn Gang.try_step(edit self, seat: Seat, step: Step, now: MonotonicTime) -> List<Letter> {
  @take_step(seat, step, now) catch _ {
    if step is not :offer(_, _, _) { panic("a computer's other steps are legal") }
    []
  }
}

fn Gang.computer_in(self, seat: Seat) -> Computer {
  playing = @game else panic("the game has begun")
  view = playing.view(seat)
  Computer { mood: @moods[seat * thief_count + view.author], view, computers: @computers() }
}
