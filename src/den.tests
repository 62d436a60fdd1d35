// Helpers for the tests that type games against computers. Each person's client id is their seat.
import ./command
import ./computer { Mood }
import ./deals { Deal, Pledge }
import ./game { Step, View }
import ./gang {
  Gang, briefing_of, computers_in, game_losing, game_of, gang_playing, mood_count, names_in,
  take_step_in,
}
import ./loot { Jewel, Seat, Split, Values, seats }
import ./post { Letter }
import ./reckoning { Ending }

pub const five_people = "ann bob cat dan eve"
pub const everything = "diamond ruby emerald sapphire opal pearl topaz"

// The diamond is worth 30 and the opal 4.
const usual_values = Values { points: [30, 22, 16, 12, 4, 7, 9] }

// From the cheapest: topaz 4, ruby 7, sapphire 9, pearl 12, emerald 16, diamond 22 and opal 30.
const opal_lover = Values { points: [22, 7, 16, 9, 30, 12, 4] }

// The mildest moods and the greediest.
pub fn any_moods() -> [Mood; mood_count] { [each(u8(0), 255); mood_count] }

// A gang, and what each seat has been sent since it last read.
pub data Den { gang: Gang, unread: List<Text> = List.filled(5, "") }

// `order` has the five names, and those of birds are computers.
pub fn Den.new(
  order: Str,
  moods: [Mood] = [128; mood_count],
  values: [Values; 5] = [usual_values; 5],
  losses: [Jewel] = [:pearl, :emerald, :sapphire],
) -> Den {
  names = order.words().map(name => "{name}")
  var den = Den { gang: gang_playing(game_losing(losses, values), names, moods) }
  den.follow_up(briefing_of(den.gang))
  den
}

// A game of five people, in which these jewels have been lost, and then one thief has typed `auto`.
pub fn Den.after_auto(name: Str, lost: [Jewel] = []) -> Den {
  var den = Den(five_people, values: [opal_lover; 5], losses: lost)
  while den.view(name).lost != lost { den.time_out() }
  den.all_send(name, "auto")
  den
}

pub fn Den.names(self) -> List<Text> { names_in(@gang) }

pub fn Den.seat(self, name: Str) -> Seat { @names().find(name) else panic("they're seated") }

pub fn Den.computers(self) -> List<Seat> { computers_in(@gang) }

pub fn Den.view(self, name: Str) -> View { @view_from(@seat(name)) }

pub fn Den.view_from(self, seat: Seat) -> View { game_of(@gang).view(seat) }

pub fn Den.deals_between_computers(self) -> List<Deal> {
  computers = @computers()
  computers
    .flat_map(seat => @view_from(seat).deals)
    .filter(deal => computers.has(deal.offer.maker) and computers.has(deal.offer.taker))
}

pub fn Den.ending(self) -> Ending { game_of(@gang).ending() else panic("the game is over") }

// As in the server, the computers move after each change.
pub fn Den.follow_up(edit self, letters: [Letter]) {
  for letter in letters + @gang.move_computers(Clock.monotonic()) {
    @unread[letter.client].add("{letter.text}\n")
  }
}

pub fn Den.receive(edit self, name: Str) -> Text { replace(edit @unread[@seat(name)], "") }

pub fn Den.skip_news(edit self) { @unread = List.filled(5, "") }

// Types a line, and returns all that its typist has been sent since they last read.
pub fn Den.send(edit self, name: Str, line: Str) -> Text {
  parsed = command.parse(line)
  seat = @seat(name)
  letters = match parsed {
    some(:move(move)) => @gang.play(seat, move, Clock.monotonic())
    some(:auto) => @gang.hand_over(seat, [128; mood_count], Clock.monotonic())
    else => panic("it's a move, or auto")
  } catch e {
    [Letter { client: seat, text: "Error: {e}" }]
  }

  @follow_up(letters)
  @receive(name)
}

pub fn Den.all_send(edit self, names: Str, line: Str) {
  for name in names.words() { expect not @send(name, line).contains("Error") }
}

// Makes an offer to a computer, which has to answer at once. Returns whether it signed.
pub fn Den.offer(edit self, maker: Str, taker: Str, terms: Str) -> Bool {
  heard = @send(maker, "offer {taker} {terms}")
  label = (heard.cut_text("You offer (").1 else panic("{heard}")).cut(')').0
  is_signed = heard.contains("\nSigned ({label}): ")
  expect is_signed != heard.contains("\nDropped by {taker} ({label}).\n")
  is_signed
}

// Takes a step without typing it. Returns false if it's refused.
pub fn Den.try_step(edit self, seat: Seat, step: Step) -> Bool {
  letters = take_step_in(edit @gang, seat, step) catch _ { return false }
  @follow_up(letters)
  true
}

// Has the people end the bargaining, and returns what the computer whose turn it is proposes.
pub fn Den.await_proposal(edit self) -> Split {
  for seat in @view("ann").awaited { @all_send(@names()[seat], "ready") }
  :voting(split) = @view("ann").stage else panic("a computer proposes at once")
  split
}

pub fn Den.time_out(edit self) {
  letters = @gang.time_out(Clock.monotonic())
  @follow_up(letters)
}

pub fn Den.run_out(edit self) {
  while not @gang.is_finished() { @time_out() }
}

pub fn cheapest_first(view: View) -> List<Jewel> {
  Jewel.all.filter(jewel => not view.lost.has(jewel)).sorted_by(jewel => view.values.of(jewel))
}

pub fn worth_to(view: View, jewels: [Jewel]) -> Int { jewels.sum(jewel => view.values.of(jewel)) }

pub fn pledge_by(seat: Seat, deal: Deal) -> Pledge {
  if deal.offer.maker == seat { deal.offer.given } else { deal.offer.asked }
}
