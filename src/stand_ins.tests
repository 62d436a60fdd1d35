// These tests type games against computers. Each person's client id is their seat.
import ./game { View }
import ./loot { Jewel, Values }
import ./reckoning { Ending }

// The diamond is worth 30 and the opal 4.
const usual_values = Values { points: [30, 22, 16, 12, 4, 7, 9] }
const everything = "diamond ruby emerald sapphire opal pearl topaz"

// A gang, and what each seat has been sent since it last read.
type Den { gang: Gang, unread: List<Text> = List.filled(5, "") }

// `order` has the five names, and those of birds are computers.
fn Den.new(
  order: Str,
  moods: [Mood] = [128; mood_count],
  values: [Values; 5] = [usual_values; 5],
  losses: [Jewel] = [:pearl, :emerald, :sapphire, :diamond, :ruby, :opal, :topaz],
) -> Den {
  names = order.words().list()
  members = seats.map(seat => {
    name = names[seat]
    if computer_names.has(name) { return Member { name, token: none, client: none } }
    Member { name, token: name, client: seat }
  })

  now = Clock.monotonic()
  empty = Gang.new("den", Pace { bargain_time: 3m, move_time: 1m }, now)
  var den = Den { gang: Gang { ..empty, members, moods, game: Game.start(values, losses) } }
  den.follow_up(den.gang.briefing(now))
  den
}

// As in the server, the computers move after each change.
fn Den.follow_up(edit self, letters: [Letter]) {
  for letter in letters + @gang.move_computers(Clock.monotonic()) {
    @unread[letter.client].add("{letter.text}\n")
  }
}

fn Den.seat(self, name: Str) -> Seat { @gang.names().find(name) else panic("they're seated") }

fn Den.receive(edit self, name: Str) -> Text { replace(edit @unread[@seat(name)], "") }

// Types a line, and returns all that its typist has been sent since they last read.
fn Den.send(edit self, name: Str, line: Str) -> Text {
  some(:move(move)) = command.parse(line) else panic("it's a move")
  seat = @seat(name)
  letters = @gang.play(seat, move, Clock.monotonic()) catch e { @gang.to(seat, "Error: {e}") }
  @follow_up(letters)
  @receive(name)
}

fn Den.time_out(edit self) {
  letters = @gang.time_out(Clock.monotonic())
  @follow_up(letters)
}

fn Den.view(self, name: Str) -> View { @gang.narrator(@seat(name), Clock.monotonic()).view }

test "the opening and look list the computers in turn order, and they're ready at once" {
  var den = Den("jay ann crow bob cat")
  opening = den.receive("ann")
  expect opening.contains("order: jay, ann, crow, bob, cat.\nComputers: jay, crow.\n\n== Round 1")
  expect opening.contains("\njay is ready.\n") and opening.ends_with("\ncrow is ready.\n")
  expect den.send("ann", "look").ends_with("\nComputers: jay, crow.\nWaiting for ann, bob, cat.\n")
}

test "a computer proposes and votes as soon as the bargaining is over" {
  var den = Den("crow jay ann magpie raven")
  if each(true, false) { den.time_out() }
  heard = den.send("ann", "ready")
  expect heard.contains("crow proposes:\n")
  expect heard.contains(
    "[1:00 left]\ncrow has voted.\njay has voted.\nmagpie has voted.\nraven has voted.\n"
  )
  expect den.view("ann").awaited == [2]
}

test "a lone player who has lost their vote still gets to bargain in each round" {
  var den = Den("ann crow jay magpie raven")
  _ = den.send("ann", "ready")
  _ = den.send("ann", "propose me {everything}")
  var heard = den.send("ann", "vote yes")
  expect heard.contains("ann's proposal fails, 1 for and 4 against.")
  while not den.gang.is_finished() {
    expect den.view("ann").stage == :bargaining and den.view("ann").awaited == [0]
    heard = den.send("ann", "ready")
  }

  expect heard.count("== The reckoning ==") == 1
}

// The mildest moods and the greediest.
fn any_moods() -> [Mood; mood_count] { [each(u8(0), 255); mood_count] }

// Makes an offer to a computer, which has to answer at once. Returns whether it signed.
fn Den.offer(edit self, maker: Str, taker: Str, terms: Str) -> Bool {
  heard = @send(maker, "offer {taker} {terms}")
  label = (heard.cut_text("You offer (").1 else panic("{heard}")).cut(')').0
  is_signed = heard.contains("\nSigned ({label}): ")
  expect is_signed != heard.contains("\nDropped by {taker} ({label}).\n")
  is_signed
}

test "a computer signs any offer that only pays it" {
  var den = Den(each("ann crow jay magpie raven", "crow ann jay magpie raven"), any_moods())
  for terms in ["i pay 1", "i pay 2 unless yours passes", "i pay 3 if jay gets opal, i pay 1"] {
    expect den.offer("ann", "crow", terms)
  }
}

test "a computer drops an offer that brings it nothing, or too little for what it asks" {
  var den = Den(each("ann crow jay magpie raven", "ann jay magpie raven crow"), any_moods())
  refused = [
    "you pay 1",
    "i pay 19, you vote yes on mine",
    "i pay 25 unless mine passes, you vote yes on mine",
    "i pay 30 if jay gets opal, you vote yes on mine",
    "i pay 30, you pay 11 if i get opal, you vote yes on mine",
    "you vote yes on mine unless you get {everything}",
    "you vote yes on mine if you get {everything}, you vote yes on mine if you get opal",
    "you vote yes on mine if you get {everything}, you pay 5",
    "you vote no on mine",
    "you vote yes on yours",
    "i vote yes on mine",
    "i pay 30, you vote no on yours",
    "i pay 5, you pay 5",
    "i pay 30 if mine passes, you pay 1 unless mine passes",
  ]

  expect refused.filter(terms => {
    var trial = copy den
    trial.offer("ann", "crow", terms)
  }) == []
}

test "a computer's yes is due only on its terms, and it votes before a person does" {
  var den = Den(each("ann crow jay magpie raven", "ann jay magpie raven crow"), any_moods())
  expect den.offer("ann", "crow", "you vote yes on mine if you get {everything}")
  _ = den.send("ann", "ready")
  expect den.send("ann", "propose me {everything}").count(" has voted.") == 4
  expect den.send("ann", "vote yes").contains("ann's proposal fails, 1 for and 4 against.")
}

test "a computer's yes can be bought" {
  var den = Den("ann crow jay magpie raven", any_moods())
  expect den.offer("ann", "jay", "i pay 15 if mine passes, you vote yes on mine if you get diamond")
  expect den.offer("ann", "raven", "i pay 7, you vote yes on mine if you get ruby emerald")
  _ = den.send("ann", "ready")
  _ = den.send("ann", "propose jay diamond, raven ruby emerald, me sapphire opal pearl topaz")
  expect den.send("ann", "vote yes").contains("For: ann, jay and raven. Against: crow and magpie.")
}

fn Den.ending(self) -> Ending { @gang.game?.ending() else panic("the game is over") }

fn Den.run_out(edit self) {
  while not @gang.is_finished() { @time_out() }
}

test "a computer's no can be bought" {
  var den = Den("crow jay ann magpie raven", any_moods())
  expect den.offer("ann", "jay", "i pay 30, you vote no on crow's")
  expect den.send("ann", "ready").contains("\ncrow proposes:\n")
  den.run_out()
  expect den.ending().polls[0].ballots[1] == :no
}

test "a jewel in a computer's proposal can be bought, for more than it's worth" {
  var den = Den("crow ann jay magpie raven", any_moods())
  expect den.offer("ann", "crow", "i pay {each(5, 30)} if i get opal")
  expect den.send("ann", "ready").contains("\n  ann: opal (worth")
}

test "a computer pays for a yes on its own proposal, but not too much, and not twice" {
  var den = Den("crow ann bob cat dan", any_moods())
  expect not den.offer("ann", "crow", "you pay 30, i vote yes on yours")
  expect not den.offer("ann", "crow", "you pay 1, i vote yes on yours if i get {everything}")
  expect not den.offer("ann", "crow", "you pay 29, i pay 30 if yours passes")
  expect not den.offer("ann", "crow", "i pay 1, i vote no on yours")
  expect den.offer("ann", "crow", "you pay 10, i vote yes on yours")
  expect not den.offer("ann", "crow", "you pay 1, i vote yes on yours")
  expect den.offer("bob", "crow", "i vote yes on yours if i get ruby")
  den.time_out()
  expect den.view("ann").stage == :voting(loot.Split { owners: [0, 2, 0, 0, 0, 0, 0] })
}

test "an unbound computer counts what it's paid if a proposal fails" {
  var den = Den("ann bob cat dan crow", [0; mood_count])
  is_paid = each(false, true)
  if is_paid {
    expect den.offer("bob", "crow", "i pay 30 unless ann's passes")
  }

  den.time_out()
  _ = den.send("ann", "propose crow diamond, me {everything.trim_prefix("diamond")}")
  den.run_out()
  expect (den.ending().polls[0].ballots[4] == :no) == is_paid
}

test "before an author types anything, the computers have offered their votes, and are ready" {
  var den = Den("ann crow jay magpie raven", any_moods())
  opening = den.receive("ann")
  for name in computer_names[..4] {
    expect opening.contains("\n{name} offers: {name} votes yes on ann's proposal if {name} gets ")
    expect opening.contains("Type sign {name} 1, or drop {name} 1.\n{name} is ready.\n")
  }

  // The offers stay open until she proposes.
  _ = den.send("ann", "ready")
  expect den.send("ann", "sign jay 1").starts_with("Signed (jay 1): ")
}

test "a computer withdraws just the offers that block one that it wants" {
  var den = Den("ann crow bob cat dan", any_moods())
  expect not den.offer("bob", "crow", "i pay 1, you vote no on ann's")
  expect den.offer("bob", "crow", "i pay 1")
  expect not den.receive("ann").contains("Dropped")

  expect den.offer("bob", "crow", "i pay 29, you vote no on ann's")
  expect den.receive("ann") == "Dropped by crow (crow 1).\n"
  expect den.send("dan", "sign crow 1").contains("\nSigned (crow 1): crow pays ")
  expect not den.offer("ann", "crow", "you vote yes on mine if you get {everything}")
}

test "a computer bids for a person's yes, and for a no if its turn is next" {
  var den = Den("crow jay ann magpie raven", any_moods())
  opening = den.receive("ann")
  expect opening.contains(
    " unless crow's proposal passes; ann votes no on crow's proposal. Type sign jay 1"
  )
  expect den.send("ann", "sign crow 1")
    == "Signed (crow 1): ann votes yes on crow's proposal if ann gets opal and ann gets pearl.\n"
  expect den.send("ann", "ready").contains("\n  ann: opal, pearl (worth 11 to you)\n")
}

fn Den.deals_between_computers(self) -> List<deals.Deal> {
  computers = @gang.computers()
  computers
    .flat_map(seat => @gang.computer_in(seat).view.deals)
    .filter(deal => computers.has(deal.offer.maker) and computers.has(deal.offer.taker))
}

test "computers deal with each other once the bargaining is over, and in silence" {
  var den = Den("crow jay ann magpie raven")
  _ = den.receive("ann")
  expect den.deals_between_computers().is_empty()
  expect den.send("ann", "ready").cut_text("\ncrow proposes:").0 == """
    ann is ready.
    The bargaining is over. crow is dividing the loot. [1:00 left]
    Dropped by crow (crow 1).
    Dropped by crow (crow 2).
    Dropped by jay (jay 1).
    """
  expect not den.deals_between_computers().is_empty()
  expect den.send("ann", "deals") == "You have no deals, and no open offers.\n"
}

test "nothing that computers do in round 1 depends on a person's values, or on later stakes" (
  seed: Int,
) {
  var rng = random.new(seed), order = computer_names[..4] + ["ann"]
  rng.shuffle(edit order)
  moods = rng.bytes(mood_count)
  lines: List<Text> = [
    "offer crow i pay {rng.between(1, 15)}, you vote no on {order[0]}'s",
    "offer jay i pay {rng.between(1, 15)}, you vote yes on {order[0]}'s if you get ruby opal",
    "offer {order[0]} you pay {rng.between(1, 15)}, i vote yes on yours if i get topaz",
    "sign {order[rng.below(5)]} 1",
    "ready",
    "propose me diamond emerald pearl, jay ruby opal, raven sapphire topaz",
    "vote {if rng.chance(0.5) { "yes" } else { "no" }}",
  ]

  var values = loot.draw_values(edit rng), losses = copy Jewel.all[..]
  var one = Den(order.join(" "), moods, values, losses)
  values[one.seat("ann")] = loot.draw_values(edit rng)[0]
  rng.shuffle(edit losses[1..])
  var other = Den(order.join(" "), moods, values, losses)
  for line in lines {
    for name in computer_names[..4] { expect one.view(name) == other.view(name) }
    _ = one.send("ann", line)
    _ = other.send("ann", line)
  }

  one.run_out()
  other.run_out()
  expect one.ending().polls[0] == other.ending().polls[0]
}
