// Runs the built server on real sockets, for what a simulation can't show. It plays the largest
// games that the limits allow, with a computer, without one and with seats handed over, and then a
// hundred small ones at once.
import exec
import net
import random
import settings
import tasks
import unix

// These are as long as names can be.
const names: List<Text> = [
  "annannannann", "bobbobbobbob", "catcatcatcat", "dandandandan", "eveeveeveeve",
]

const jewels = "diamond ruby emerald sapphire opal pearl topaz"

type Player { name: Text, socket: net.Conn, unread: Text = "" }

fn Player.send(self, line: Str) { @socket.add("{line}\n".bytes) }

// Reads up to the next `marker`, and returns what came before it.
fn Player.read_to(edit self, marker: Str) -> Text {
  while not @unread.contains(marker) {
    arrived = tasks.limit_waits(30s, () => @socket.next()) catch _ { none }
    bytes = arrived else panic("{@name} never got \"{marker}\" after: {@unread.last_bytes(400)}")
    @unread.add(bytes.utf8_lossy())
    if @unread.contains("Error") { panic("{@name} was refused: {@unread.last_bytes(200)}") }
  }

  at = @unread.find_bytes(marker) else panic("it has arrived")
  before: Text = @unread[..at]
  @unread = copy @unread[at + marker.size..]
  before
}

// Returns the players in the order of their seats.
fn start_game(port: net.Port, hideout: Str) -> List<Player> {
  var players = List<Player>(), order = ""
  for name in names {
    players.push(Player { name, socket: net.connect("127.0.0.1", port) })
  }

  for player in players { player.send("join {player.name} {hideout}") }
  for edit player in players {
    _ = player.read_to("in this order: ")
    order = player.read_to("\n")
  }

  players.sort_by(player => order.find_bytes(player.name) else panic("everyone has a turn"))
  players
}

// The first thief asks for everything, and everyone agrees. Returns the reckoning.
fn finish_game(edit players: List<Player>) -> Text {
  for player in players { player.send("ready") }
  _ = players[0].read_to("Divide the loot")
  players[0].send("propose me {jewels}")
  for edit player in players {
    _ = player.read_to("proposes:")
    player.send("vote yes")
  }

  var reckoning = ""
  for edit player in players {
    _ = player.read_to("== The reckoning ==")
    reckoning = player.read_to("To play again")
  }

  if not reckoning.contains("{players[0].name} wins.") { panic("the wrong thief won") }
  reckoning
}

// Everyone hands their seat to a computer. Returns the reckoning.
fn hand_over_game(edit players: List<Player>) -> Text {
  began = Clock.monotonic()
  for player in players { player.send("auto") }
  var reckoning = ""
  for edit player in players { _ = player.read_to("== The reckoning ==") }
  check_is_prompt(began)
  for edit player in players { reckoning = player.read_to("To play again") }
  reckoning
}

// Everyone makes all the deals that they may, each with terms that fill a line.
fn play_largest_game(port: net.Port, hands_over: Bool) {
  var players = start_game(port, "vault")
  for maker in 0..5 {
    // Only the first proposal has every jewel, and its author's name takes the room of one.
    term = if maker == 0 {
      "i vote yes on my if i {jewels}"
    } else {
      "i vote yes on {players[0].name} if i {jewels.replace("sapphire ", "")}"
    }

    terms = List.filled(7, term).join(",")
    taker = (maker + 1) % 5
    for number in 1..=40 {
      players[maker].send("offer {players[taker].name} {terms}")
      _ = players[maker].read_to("You offer")
      players[taker].send("sign {players[maker].name} {number}")
      _ = players[taker].read_to("Signed ({players[maker].name} {number})")
    }
  }

  players[0].send("deals")
  reckoning = if hands_over { hand_over_game(edit players) } else { finish_game(edit players) }
  if reckoning.count("Round 1, ") != 200 { panic("a deal wasn't revealed") }
}

// Starts games of four people until crow has the first turn. If crow is a person too, they're the
// last of the players.
fn start_with_crow(port: net.Port, is_person: Bool = false) -> List<Player> {
  loop {
    var players = List<Player>(), first = ""
    for name in ["a", "b", "c", "d", "crow"].first_items(if is_person { 5 } else { 4 }) {
      var player = Player { name, socket: net.connect("127.0.0.1", port) }
      player.send("join {name} nest")
      _ = player.read_to(" of 5).")
      players.push(player)
    }

    if not is_person { players[0].send("start") }
    for edit player in players {
      _ = player.read_to("in this order: ")
      first = player.read_to(",")
    }

    if first == "crow" { return players }
  }
}

// A yes whose condition is one of hundreds. Those that clash do so only over the last jewel. The
// others leave out the jewels that half of the voters name, so that many pairs go together.
fn hard_term(edit rng: random.Rng, voter: Int, does_clash: Bool) -> Text {
  owners = ["a", "b", "c", "d", "you"]
  all = jewels.words().list()
  named = if does_clash {
    rng.sample(all[..6], 2)
  } else if voter < 2 {
    copy all[..4]
  } else {
    copy all[4..]
  }

  gifts = named.map(jewel => "{owners[rng.below(5)]} {jewel}").join(" ")
  "i vote yes on you if {gifts}{if does_clash { " i topaz" } else { "" }}"
}

fn check_is_prompt(began: MonotonicTime) {
  taken = Clock.monotonic() - began
  if taken > 1s { panic("a computer took {taken}") }
}

// Four people make crow all the offers that they may. It has to plan its proposal to weigh the last
// few, which ask for a coin.
fn play_hardest_game_for_a_computer(port: net.Port, does_clash: Bool) {
  var players = start_with_crow(port), rng = random.new(1)
  for count in 1..=40 {
    for voter, edit player in players {
      var terms = List.filled_by(8, _ => hard_term(edit rng, voter, does_clash))
      if count > 38 { terms[0] = "you pay 1" }
      began = Clock.monotonic()
      player.send("offer crow {terms.join(",")}")
      _ = player.read_to("You offer (")
      label = player.read_to(")")
      _ = player.read_to("({label})")
      check_is_prompt(began)
    }
  }

  began = Clock.monotonic()
  for player in players { player.send("ready") }
  _ = players[0].read_to("crow has voted.")
  check_is_prompt(began)
}

// The author has 200 deals when they type auto, so their computer has to plan with them all, or
// else drop them all.
fn hand_over_hardest_seat(port: net.Port, does_clash: Bool, is_signed: Bool) {
  var players = start_with_crow(port, is_person: true), rng = random.new(1)
  for count in 0..200 {
    voter = count % 4
    name = players[voter].name
    var terms = List.filled_by(8, _ => " " + hard_term(edit rng, voter, does_clash)).join(",")
    (maker, taker) = if count < 160 { (voter, 4) } else { (4, voter) }
    if maker != voter {
      terms = terms.replace(" i ", " {name} ").replace(" you ", " me ")
    }

    label = "{players[maker].name} {count / 4 + 1}"
    players[maker].send("offer {players[taker].name}{terms}")
    _ = players[maker].read_to("You offer")
    _ = players[taker].read_to("Type sign {label},")
    if is_signed {
      players[taker].send("sign {label}")
      _ = players[taker].read_to("Signed ({label})")
    }
  }

  began = Clock.monotonic()
  var crow = players.remove(4)
  crow.send("auto")
  _ = crow.read_to("crow is ready.")
  _ = hand_over_game(edit players)
  check_is_prompt(began)
}

fn play_small_game(port: net.Port, index: Int) {
  hideout = "{Char(u8('a' + index / 26))}{Char(u8('a' + index % 26))}"
  var players = start_game(port, hideout)
  _ = finish_game(edit players)
}

fn main() {
  program = Env.get("PROGRAM") else panic("PROGRAM isn't set")
  port = settings.port("PORT") else panic("PORT isn't set")
  command = exec.any_program(program, ["--listen", "127.0.0.1:{port}"])
  :started(server) = exec.start(command, exec.Start { output: :pipe, error: :inherit })
    else panic("the server didn't start")
  if Exec.stream(server, :output)?.next() is none { panic("the server didn't start") }

  for hands_over in [false, true] { play_largest_game(port, hands_over) }
  for does_clash in [true, false] { play_hardest_game_for_a_computer(port, does_clash) }
  for does_clash in [true, false] { hand_over_hardest_seat(port, does_clash, is_signed: true) }
  hand_over_hardest_seat(port, does_clash: false, is_signed: false)
  _ = tasks.map_index(100, index => play_small_game(port, index))

  // On Windows, :term is a kill.
  stopped = exec.stop(server, :term, 10s)
  if stopped is not :exited(0) and Process.system() is not :windows {
    panic("the server didn't stop cleanly")
  }
}
