// These tests type games against computers. Each person's client id is their seat.
import ./game { View }
import ./loot { Jewel, Values }

// The diamond is worth 30 and the opal 4.
const usual_values = Values { points: [30, 22, 16, 12, 4, 7, 9] }
const everything = "diamond ruby emerald sapphire opal pearl topaz"

// A gang, and what each seat has been sent since it last read.
type Den { gang: Gang, unread: List<Text> = List.filled(5, "") }

// `order` has the five names, and those of birds are computers.
fn Den.new(
  order: Str,
  values: [Values; 5] = [usual_values; 5],
  losses: [Jewel] = [:pearl, :emerald, :sapphire, :diamond, :ruby, :opal, :topaz],
) -> Den {
  names = order.words().list()
  members = seats.map(seat => {
    name = names[seat]
    if computer_names.has(name) { return Member { name, token: none, client: none } }
    Member { name, token: name, client: seat }
  })

  now = Clock.monotonic()
  empty = Gang.new("den", Pace { bargain_time: 3m, move_time: 1m }, now)
  var den = Den { gang: Gang { ..empty, members, game: Game.start(values, losses) } }
  den.follow_up(den.gang.briefing(now))
  den
}

// As in the server, the computers move after each change.
fn Den.follow_up(edit self, letters: [Letter]) {
  for letter in letters + @gang.move_computers(Clock.monotonic()) {
    @unread[letter.client].add("{letter.text}\n")
  }
}

fn Den.seat(self, name: Str) -> Seat { @gang.names().find(name) else panic("they're seated") }

fn Den.receive(edit self, name: Str) -> Text { replace(edit @unread[@seat(name)], "") }

// Types a line, and returns all that its typist has been sent since they last read.
fn Den.send(edit self, name: Str, line: Str) -> Text {
  some(:move(move)) = command.parse(line) else panic("it's a move")
  seat = @seat(name)
  letters = @gang.play(seat, move, Clock.monotonic()) catch e { @gang.to(seat, "Error: {e}") }
  @follow_up(letters)
  @receive(name)
}

fn Den.time_out(edit self) {
  letters = @gang.time_out(Clock.monotonic())
  @follow_up(letters)
}

fn Den.view(self, name: Str) -> View { @gang.narrator(@seat(name), Clock.monotonic()).view }

test "the opening and look list the computers in turn order, and they're ready at once" {
  var den = Den("jay ann crow bob cat")
  opening = den.receive("ann")
  expect opening.contains("order: jay, ann, crow, bob, cat.\nComputers: jay, crow.\n\n== Round 1")
  expect opening.contains("\njay is ready.\n") and opening.ends_with("\ncrow is ready.\n")
  expect den.send("ann", "look").ends_with("\nComputers: jay, crow.\nWaiting for ann, bob, cat.\n")
}

test "a computer proposes and votes as soon as the bargaining is over" {
  var den = Den("crow jay ann magpie raven")
  if each(true, false) { den.time_out() }
  heard = den.send("ann", "ready")
  expect heard.contains("crow proposes:\n")
  expect heard.contains(
    "[1:00 left]\ncrow has voted.\njay has voted.\nmagpie has voted.\nraven has voted.\n"
  )
  expect den.view("ann").awaited == [2]
}

test "a lone player who has lost their vote still gets to bargain in each round" {
  var den = Den("ann crow jay magpie raven")
  _ = den.send("ann", "ready")
  _ = den.send("ann", "propose me {everything}")
  var heard = den.send("ann", "vote yes")
  expect heard.contains("ann's proposal fails, 1 for and 4 against.")
  while not den.gang.is_finished() {
    expect den.view("ann").stage == :bargaining and den.view("ann").awaited == [0]
    heard = den.send("ann", "ready")
  }

  expect heard.count("== The reckoning ==") == 1
}
