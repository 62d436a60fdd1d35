// These tests type whole games, many of them at random. Each client's id is its seat.
import tasks
import ./loot { Jewel, Values }

const seated: List<Text> = ["ann", "bob", "cat", "dan", "eve"]

pub fn empty_gang() -> Gang {
  Gang.new("den", Pace { bargain_time: 3m, move_time: 1m }, Clock.monotonic())
}

// Those who have the names of birds are computers.
pub fn gang_playing(game: Game, names: [Text] = seated, moods: [Mood] = []) -> Gang {
  members = seats.map(seat => {
    name = names[seat]
    if computer_names.has(name) { return Member { name, player: :computer, client: none } }
    Member { name, player: :person("{seat}"), client: seat }
  })

  var gang = Gang { ..empty_gang(), members, game }
  if not gang.computers().is_empty() { gang.moods = moods }
  gang
}

fn new_gang(edit rng: random.Rng) -> Gang { gang_playing(Game.new(edit rng)) }

// A new game that loses these jewels first, and then the others from the diamond on.
pub fn game_losing(first: [Jewel], values: [Values; 5]) -> Game {
  Game.start(values, first + Jewel.all.filter(jewel => not first.has(jewel)))
}

fn gang_losing(first: [Jewel]) -> Gang {
  var rng = random.new(1)
  gang_playing(game_losing(first, loot.draw_values(edit rng)))
}

fn with_pearl_at_stake() -> Gang { gang_losing([:pearl, :emerald, :sapphire]) }

// These five let den.tests reach inside a gang.
pub fn names_in(gang: Gang) -> List<Text> { gang.names() }

pub fn computers_in(gang: Gang) -> List<Seat> { gang.computers() }

pub fn game_of(gang: Gang) -> read Game { gang.game else panic("the game has begun") }

pub fn briefing_of(gang: Gang) -> List<Letter> { gang.briefing(Clock.monotonic()) }

pub fn take_step_in(edit gang: Gang, seat: Seat, step: Step) -> List<Letter> {
  gang.take_step(seat, step, Clock.monotonic())
}

// Returns what each seat hears. As in the server, a mistake goes only to whoever made it.
fn Gang.type_line(edit self, seat: Seat, line: Str) -> List<Text> {
  some(:move(move)) = command.parse(line) else panic("it's a move")
  by_seat(@play(seat, move, Clock.monotonic()) catch e { @to(seat, "Error: {e}") })
}

fn by_seat(letters: [Letter]) -> List<Text> {
  seats.map(
    each => letters.filter(letter => letter.client == each).map(letter => letter.text).join("\n")
  )
}

fn Gang.reply_to(edit self, seat: Seat, line: Str) -> Text { @type_line(seat, line)[seat] }

fn Gang.tries(edit self, seat: Seat, line: Str) -> Bool {
  not @reply_to(seat, line).starts_with("Error")
}

// Returns the offer's number, or none if it's refused.
fn Gang.try_offer(edit self, maker: Seat, taker: Seat, terms: Str) -> Int? {
  reply = @reply_to(maker, "offer {seated[taker]} {terms}")
  rest = try reply.strip_prefix("You offer ({seated[taker]} ")
  rest.cut(')').0.to_int() else panic("no number in: {reply}")
}

fn Gang.strike_deal(edit self, maker: Str, taker: Str, terms: Str) {
  number = @try_offer(@seat_named(maker), @seat_named(taker), terms) else panic("refused: {terms}")
  expect @tries(@seat_named(taker), "sign {maker} {number}")
}

// A plain model of one term, which shares nothing with the real ones.
type Duty = pay(coins: Int) | vote(author: Seat, vote: Text)
type Fact = always | gets(Seat, Jewel) | passes(Seat)
type Term { bound: Seat, other: Seat, duty: Duty, fact: Fact, is_unless: Bool }

fn random_term(edit rng: random.Rng, bound: Seat, other: Seat) -> Term {
  is_payment = rng.chance(0.5)
  duty: Duty = if is_payment {
    :pay(rng.between(1, 20))
  } else {
    :vote(rng.below(bound + 1), if rng.chance(0.4) { "yes" } else { "no" })
  }

  fact: Fact = match rng.below(4) {
    0 => :always
    1 if is_payment => :passes(rng.below(5))
    else => :gets(rng.below(3), Jewel.all[rng.below(3)])
  }

  Term { bound, other, duty, fact, is_unless: fact != :always and rng.chance(0.3) }
}

fn Term.words(self) -> Text {
  duty = match @duty {
    :pay(coins) => "{seated[@bound]} pays {coins}"
    :vote(author, vote) => "{seated[@bound]} votes {vote} on {seated[author]}"
  }

  joint = if @is_unless { "unless" } else { "if" }
  match @fact {
    :always => duty
    :gets(seat, jewel) => "{duty} {joint} {seated[seat]} gets {jewel.name}"
    :passes(seat) => "{duty} {joint} {seated[seat]} passes"
  }
}

fn Term.applies(self, passed: Seat?, owners: Map<Jewel, Seat>) -> Bool {
  @is_unless != match @fact {
    :always => true
    :gets(seat, jewel) => owners.get(jewel) == seat
    :passes(seat) => passed == seat
  }
}

// Makes some offers, signs most of those that it can, and returns the terms that were signed,
// which are two to a deal.
fn Gang.deal_at_random(edit self, edit rng: random.Rng, among: [Seat]) -> List<Term> {
  var signed = List<Term>()
  for _ in 0..rng.below(12) {
    [maker, taker] = rng.sample(among, 2) else panic("there are two")
    terms: List<Term> = [random_term(edit rng, maker, taker), random_term(edit rng, taker, maker)]
    number = @try_offer(maker, taker, "{terms[0].words()}, {terms[1].words()}") else continue
    if rng.chance(0.8) and @tries(taker, "sign {seated[maker]} {number}") { signed.append(terms) }
  }

  signed
}

fn Term.is_for(self, author: Seat) -> Bool {
  @duty == :vote(author, "yes") or (@fact == :passes(author) and not @is_unless)
}

fn Term.is_against(self, author: Seat) -> Bool {
  @duty == :vote(author, "no")
    or (@fact == :passes(author) and @is_unless)
    or (@fact is :passes(later) and later > author and not @is_unless)
}

// What the reckoning should say of a proposal that came to a vote with these terms signed.
fn expected_accusations(signed: [Term], author: Seat) -> List<Text> {
  var backers = Set<(Seat, Seat)>(), opponents = Set<(Seat, Seat)>()
  for deal in signed.chunks(2) {
    is_for = deal.any(term => term.is_for(author))
    if is_for == deal.any(term => term.is_against(author)) { continue }
    edit pairs = if is_for { backers } else { opponents }
    pairs.extend(deal.map(term => (term.bound, term.other)))
  }

  seats.filter_map(seat => {
    ayes = seats.filter(other => backers.has((seat, other)))
    noes = seats.filter(other => opponents.has((seat, other)))
    if ayes.is_empty() or noes.is_empty() or Set.of(ayes + noes).size == 1 { return none }
    sides = "with {listed(ayes)} (for) and with {listed(noes)} (against)"
    "{seated[seat]}, on {seated[author]}'s proposal, had deals {sides}."
  })
}

fn listed(thieves: [Seat]) -> Text {
  names = thieves.map(seat => seated[seat]).join(", ")
  (others, last) = names.cut_last(',')
  "{others} and{last else return names}"
}

test "in a whole game, exactly the signed terms are enforced, and show who played both sides" (
  seed: Int,
) {
  var rng = random.new(seed), signed = List<Term>(), accused = List<Text>(), last_news = ""
  var gang = new_gang(edit rng), passed: Seat? = none, final_owners = Map<Jewel, Seat>()
  for author in seats {
    signed.append(gang.deal_at_random(edit rng, seats))
    accused.append(expected_accusations(signed, author))
    for seat in seats { expect gang.tries(seat, "ready") }

    lost = gang.narrator(0, Clock.monotonic()).view.lost
    expect lost.size == author
    var owners = Map<Jewel, Seat>()
    for jewel in Jewel.all.filter(jewel => not lost.has(jewel)) { owners[jewel] = rng.below(3) }
    shares = owners.map((jewel, seat) => "{seated[seat]} {jewel.name}")
    expect gang.tries(author, "propose {shares.join(", ")}")

    var in_favor = 0
    for voter in seats[author..] {
      allowed = ["yes", "no"].filter(vote => not signed.any(term => {
        term.bound == voter
          and term.duty is :vote(on, due)
          and on == author
          and due != vote
          and term.applies(none, owners)
      }))

      for vote in ["yes", "no"] {
        if not allowed.has(vote) { expect not gang.tries(voter, "vote {vote}") }
      }

      vote = (if rng.chance(0.35) { allowed.first() } else { allowed.last() })
        else panic("bound both ways")
      last_news = gang.reply_to(voter, "vote {vote}")
      expect not last_news.starts_with("Error")
      if vote == "yes" { in_favor += 1 }
    }

    if in_favor > 5 - author - in_favor {
      passed = author
      final_owners = owners
      break
    }
  }

  expect gang.is_finished()
  expect accusations(last_news) == if accused.is_empty() { "nobody" } else { accused.join("\n  ") }
  var paid = [0; 5], received = [0; 5]
  for term in signed {
    if term.duty is :pay(coins) and term.applies(passed, final_owners) {
      paid[term.bound] += coins
      received[term.other] += coins
    }
  }

  for seat in seats {
    expect paid[seat] <= 30
    values = gang.narrator(seat, Clock.monotonic()).view.values
    worth = final_owners.keys()
      .sum(jewel => if final_owners.get(jewel) == seat { values.of(jewel) } else { 0 })
    coins = 30 - paid[seat] + received[seat]
    score = "{worth + coins}".pad_start(3)
    expect last_news.contains("{seated[seat]} {score} = {worth} in jewels + {coins} in coins")
  }
}

// Every way that the three jewels of random terms could still go. No such term names seat 3, so it
// stands for anyone else, and for nobody.
fn possible_owners(lost: [Jewel]) -> List<Map<Jewel, Seat>> {
  var ways: List<Map<Jewel, Seat>> = [Map<Jewel, Seat>()]
  for jewel in Jewel.all[..3].filter(jewel => not lost.has(jewel)) {
    ways = ways.flat_map(way => seats[..4].map(seat => {
      var owners = copy way
      owners[jewel] = seat
      owners
    }))
  }

  ways
}

// Whether one thief could keep all of these terms, however the game goes on.
fn can_keep(terms: [Term], lost: [Jewel], at_stake: Jewel) -> Bool {
  passers: [Seat?; 6] = [0, 1, 2, 3, 4, none]
  possible_owners(lost).all(owners => passers[lost.size..].all(passed => {
    // Only a proposal that passes gives out jewels, and only this round's has the one at stake.
    given = owners.keys().filter(jewel => owners.get(jewel) != 3)
    if passed is none and not given.is_empty() { return true }
    if passed != lost.size and given.has(at_stake) { return true }

    due = terms.filter(term => term.applies(passed, owners)).map(term => term.duty)
    is_torn =
      passed is some(author) and due.has(:vote(author, "yes")) and due.has(:vote(author, "no"))
    not is_torn and due.sum(duty => if duty is :pay(coins) { coins } else { 0 }) <= 30
  }))
}

fn Term.is_stale(self, lost: [Jewel], at_stake: Jewel) -> Bool {
  (@fact is :gets(_, jewel) and lost.has(jewel))
    or (@fact is :passes(author) and author < lost.size)
    or (@duty is :vote(on, _) and not (lost.size <= on <= @bound))
    or (@duty is :vote(on, _) and on > lost.size and @fact is :gets(_, jewel) and jewel == at_stake)
}

test "in every round, a deal is refused just when a term is stale or might not be kept" (
  seed: Int,
) {
  var rng = random.new(seed), held = List<Term>()
  var gang = new_gang(edit rng)
  for _ in 0..10 {  // Each round times out twice: in its bargaining, and then in its proposing.
    game.View { lost, at_stake, .. } = gang.narrator(0, Clock.monotonic()).view
    for _ in 0..3 {
      [maker, taker] = rng.sample(seats[2..], 2) else panic("there are two")
      (given, asked) = (random_term(edit rng, maker, taker), random_term(edit rng, taker, maker))
      number = gang.try_offer(maker, taker, "{given.words()}, {asked.words()}")
      expect (number is not none)
        == (not given.is_stale(lost, at_stake)
          and not asked.is_stale(lost, at_stake)
          and can_keep(held.filter(term => term.bound == maker) + [given], lost, at_stake))

      label = "{seated[maker]} {number else continue}"
      is_fair = can_keep(held.filter(term => term.bound == taker) + [asked], lost, at_stake)
      expect gang.tries(taker, "sign {label}") == is_fair
      expect gang.tries(taker, "drop {label}") != is_fair
      if is_fair { held.append([given, asked]) }
    }

    _ = gang.time_out(Clock.monotonic())
  }

  expect gang.is_finished()
}

test "a thief can hedge with terms that no ending makes due together" {
  terms = each(
    "i pay 20 if i get diamond, i pay 20 unless ann's passes",
    "i pay 20 if i get diamond, i pay 20 if bob's passes",
  )

  // The diamond is at stake, so nobody gets it unless ann's proposal passes.
  var gang = gang_losing([:diamond])
  expect gang.reply_to(2, "offer dan {terms}").starts_with("You offer")
}

test "a vote that was sold on a jewel can be sold again once that jewel is at stake before it" {
  var gang = with_pearl_at_stake()
  expect gang.tries(3, "offer cat i vote yes on yours if i get emerald")
  expect gang.tries(2, "sign dan 1")
  expect not gang.tries(3, "offer eve i vote no on cat's")
  for _ in 0..2 { _ = gang.time_out(Clock.monotonic()) }
  expect gang.tries(3, "offer eve i vote no on cat's")
}

test "a vote on a later proposal can't depend on the jewel at stake" {
  var gang = with_pearl_at_stake()
  joint = each("if", "unless")
  expect gang.type_line(2, "offer bob you pay 10, i vote yes on yours {joint} i get pearl")
    == ["", "", "Error: The pearl will be lost before bob's proposal.", "", ""]

  line = "offer bob i vote yes on ann's if i get pearl, you pay 5 if i get pearl"
  expect gang.reply_to(2, line).starts_with("You offer (bob 1)")
}

test "a vote can't depend on more jewels than its proposal will have" {
  var gang = with_pearl_at_stake()
  line = "offer bob i vote yes on mine {each("if", "unless")} you get ruby opal topaz"
  expect gang.type_line(4, "{line} diamond")
    == ["", "", "", "", "Error: eve's proposal will have only 3 jewels."]
  expect gang.reply_to(4, line).starts_with("You offer (bob 1)")
}

test "in every round, a vote is offered just when its proposal might have the jewels that it names" (
  seed: Int,
) {
  var rng = random.new(seed)
  var gang = new_gang(edit rng)
  while not gang.is_finished() {
    game.View { lost, at_stake, .. } = gang.narrator(0, Clock.monotonic()).view
    for author in seats[lost.size..] {
      named =
        rng.sample(Jewel.all.filter(jewel => not lost.has(jewel)), rng.between(1, 7 - lost.size))
      size = [7, 6, 5, 4, 3][author]
      expected: Text = if author != lost.size and named.has(at_stake) {
        "Error: The {at_stake.name} will be lost before {seated[author]}'s proposal."
      } else if named.size > size {
        "Error: {seated[author]}'s proposal will have only {size} jewels."
      } else {
        "You offer"
      }

      gifts = named.map(jewel => "{seated[rng.below(5)]} {jewel.name}").join(" ")
      joint = if rng.chance(0.5) { "if" } else { "unless" }
      [maker, taker] = rng.sample(seats[3..], 2) else panic("there are two")
      line = "offer {seated[taker]} eve votes yes on {seated[author]} {joint} {gifts}"
      expect gang.reply_to(maker, line).cut_text(" (").0 == expected
    }

    _ = gang.time_out(Clock.monotonic())
  }
}

// The author asks for everything. `votes` has a word for each thief who can vote. Returns the news
// that follows the last.
fn Gang.hold_vote(edit self, votes: Str) -> Text {
  game.View { author, lost, .. } = @narrator(0, Clock.monotonic()).view
  for seat in seats { expect @tries(seat, "ready") }
  left = Jewel.all.filter(jewel => not lost.has(jewel))
  expect @tries(author, "propose me {left.map(jewel => jewel.name).join(" ")}")

  var news = ""
  for at, vote in votes.words().list() { news = @type_line(author + at, "vote {vote}")[0] }
  news
}

// The lines of a reckoning that say who played both sides.
fn accusations(reckoning: Str) -> Text {
  if reckoning.contains("\nNobody played both sides.\n") { return "nobody" }
  section = reckoning.cut_text("Playing both sides:\n  ").1 else panic("the game is over")
  section.cut_text("\n\n").0
}

test "a deal is between two thieves, binds nobody else, and pays at most a purse" {
  var gang = with_pearl_at_stake()
  (line, advice) = each(
    ("offer ann i pay 1", "A deal takes two thieves."),
    ("offer bob i pay 31", "A payment is 1 to 30 coins, to the other signer."),
    ("offer bob cat pays 1", "A deal can only bind its two signers."),
  )
  expect gang.reply_to(0, line) == "Error: {advice}"
}

test "a move that's repeated, or made in the wrong phase, is refused" {
  var gang = with_pearl_at_stake()
  expect gang.reply_to(0, "vote yes") == "Error: There's no proposal to vote on yet."
  expect gang.tries(0, "ready")
  expect gang.reply_to(0, "ready") == "Error: You're ready already."
  for seat in seats[1..] { expect gang.tries(seat, "ready") }
  expect gang.reply_to(0, "ready") == "Error: This round's bargaining is over."

  proposal = "propose me diamond ruby emerald sapphire opal pearl topaz"
  expect gang.tries(0, proposal)
  expect gang.reply_to(0, proposal) == "Error: You've made your proposal."
  expect gang.reply_to(0, "offer bob i pay 1") == "Error: No deals can be made during a vote."
  expect gang.tries(0, "vote no")
  expect gang.reply_to(0, "vote no") == "Error: You've voted already."
}

test "a payment can't depend on a lost jewel, or on a failed proposal" {
  var gang = gang_losing([:topaz])
  _ = gang.hold_vote("no no no no no")
  expect gang.reply_to(2, "offer bob i pay 1 if i get topaz") == "Error: The topaz is already lost."
  expect gang.reply_to(2, "offer bob i pay 1 if ann's passes")
    == "Error: ann's proposal has already failed."
}

test "a thief can make 40 deals, and an offer that was dropped doesn't count" {
  var gang = with_pearl_at_stake()
  line = "offer dan you pay 1"
  for _ in 0..40 { expect gang.tries(2, line) }
  expect gang.reply_to(2, line)
    == "Error: You can make at most 40 deals, counting your open offers."
  expect gang.tries(3, "drop cat 1")
  expect gang.reply_to(2, line) == "You offer (dan 41): dan pays 1."
}

test "a thief who is paid on both results is named, though the partners vote alike" {
  var gang = with_pearl_at_stake()
  gang.strike_deal("cat", "ann", "ann pays 8 if ann's passes")
  gang.strike_deal("cat", "bob", "bob pays 8 unless ann's passes")
  for partner in ["ann", "eve"] { gang.strike_deal("dan", partner, "dan pays 1") }
  expect accusations(gang.hold_vote("yes yes yes yes no"))
    == "cat, on ann's proposal, had deals with ann (for) and with bob (against)."
}

test "an author who only paid for support isn't named, though a partner votes no" {
  var gang = with_pearl_at_stake()
  for partner in ["bob", "cat", "dan"] {
    gang.strike_deal("ann", partner, "ann pays 5 if ann's passes")
  }

  gang.strike_deal("bob", "eve", "bob pays 3 if ann's passes, eve pays 3 unless ann's passes")
  expect accusations(gang.hold_vote("yes yes yes no no")) == "nobody"
}

test "a promised vote takes a side whatever its condition, and both sides take two partners" {
  var gang = with_pearl_at_stake()
  named = "cat, on ann's proposal, had deals with ann (for) and with"
  (opponents, expected) = each(
    ("bob", "{named} bob (against)."),
    ("ann", "nobody"),
    ("bob ann", "{named} ann and bob (against)."),
  )

  gang.strike_deal("cat", "ann", "cat votes yes on ann's if cat gets ruby")
  for partner in opponents.words() {
    gang.strike_deal("cat", partner, "cat votes no on ann's unless cat gets ruby")
  }

  for seat in seats { expect gang.tries(seat, "ready") }
  expect gang.tries(0, "propose me diamond emerald sapphire opal pearl topaz, {each(seated)} ruby")
  for seat in [seats[1], seats[3]] { expect gang.tries(seat, "vote yes") }
  expect accusations(by_seat(gang.time_out(Clock.monotonic()))[0]) == expected
}

test "a payment if a later proposal passes is against this one, if it was signed in time" {
  var gang = with_pearl_at_stake()
  is_early = each(true, false)
  gang.strike_deal("dan", "ann", "ann pays 5 if ann's passes")
  if is_early { gang.strike_deal("dan", "bob", "bob pays 5 if bob's passes") }
  _ = gang.hold_vote("no no no no no")
  if not is_early { gang.strike_deal("dan", "bob", "bob pays 5 if bob's passes") }

  named = "dan, on ann's proposal, had deals with ann (for) and with bob (against)."
  expect accusations(gang.hold_vote("yes yes yes yes")) == if is_early { named } else { "nobody" }
}

test "whoever comes and goes, a whisper is reported as sent just when its listener is sent it" (
  movers: List<Seat>,
) {
  var gang = with_pearl_at_stake(), is_here = [true; 5]
  for mover in movers {
    _ = if is_here[mover] {
      gang.leave(mover)
    } else {
      gang.resume(mover, "{mover}", Clock.monotonic())
    }

    is_here[mover] = not is_here[mover]
    for speaker in seats.filter(seat => is_here[seat]) {
      for listener in seats {
        heard = gang.type_line(speaker, "tell {seated[listener]} psst")
        expect heard[speaker].contains("You whisper to") == is_here[listener]
        expect heard[listener].contains("{seated[speaker]} whispers: psst") == is_here[listener]
      }
    }
  }
}

// Everything that eve hears as she pries.
fn Gang.pry(edit self, seed: Int) -> List<Text> {
  var rng = random.new(seed), heard = List<Text>()
  for line in ["look", "deals", "sign ann 1", "sign bob 1", "drop cat 1", "drop cat 2"] {
    heard.push(@reply_to(4, line))
  }

  for other in seats[..4].flat_map(seat => [seat; 4]) {
    heard.push(@reply_to(4, "offer {seated[other]} {random_term(edit rng, other, 4).words()}"))
  }

  heard
}

test "nothing that a thief types shows whether the others have made deals" (seed: Int) {
  var rng = random.new(seed)
  var quiet = new_gang(edit rng)
  expect quiet.tries(0, "offer eve i pay 15, i vote yes on mine")
  var busy = copy quiet
  _ = busy.deal_at_random(edit rng, seats[..4])
  expect busy.pry(seed) == quiet.pry(seed)
}

// Two games that one thief mustn't be able to tell apart. The other four have different values in
// each, make different deals among themselves, and cast different ballots.
type Twins { watcher: Seat, gangs: List<Gang> }

fn Twins.new(edit rng: random.Rng, watcher: Seat) -> Twins {
  own = loot.draw_values(edit rng)[watcher]
  var gangs = List<Gang>()
  for _ in 0..2 {
    var values = loot.draw_values(edit rng)
    values[watcher] = own
    gangs.push(gang_playing(game_losing(Jewel.all, values)))
  }

  Twins { watcher, gangs }
}

fn Twins.has_ended(self) -> Bool { @gangs.any(gang => gang.is_finished()) }

// A vote's totals are public, and are all that may differ.
fn without_totals(news: Str) -> Text {
  var rest: Text = news
  for yes in 0..=5 {
    for no in 0..=5 {
      rest = rest.replace("fails, {yes} for and {no} against.", "fails.")
    }
  }

  rest
}

// Takes a step in each game. It returns what each seat hears.
fn Twins.in_both(edit self, step: fn(edit Gang) -> List<Text>) {
  first = step(edit @gangs[0])[@watcher]
  second = step(edit @gangs[1])[@watcher]
  if first != second and not @has_ended() { expect without_totals(first) == without_totals(second) }
}

// A line that nobody but its typist and `other` should know of.
fn private_line(edit rng: random.Rng, typist: Seat, other: Seat) -> Text {
  name = seated[other]
  match rng.below(10) {
    0..=1 => "offer {name} {random_term(edit rng, typist, other).words()}"
    2..=3 => "offer {name} {random_term(edit rng, other, typist).words()}"
    4..=5 => "sign {name} {rng.between(1, 3)}"
    6 => "drop {name} {rng.between(1, 3)}"
    7 => "tell {name} psst"
    8 => "look"
    else => "deals"
  }
}

// The other four deal behind the watcher's back, and differently in each game.
fn Twins.conspire(edit self, edit rng: random.Rng) {
  watcher = @watcher
  others = seats.filter(seat => seat != watcher)
  for edit gang in @gangs {
    _ = gang.deal_at_random(edit rng, others)
    [typist, other] = rng.sample(others, 2) else panic("there are two")
    expect gang.type_line(typist, private_line(edit rng, typist, other))[watcher] == ""
  }
}

// Another thief approaches the watcher. Where their other deals forbid that, it has to look as if
// they hadn't tried.
fn Twins.approach(edit self, edit rng: random.Rng, typist: Seat) {
  line = private_line(edit rng, typist, @watcher)
  for gang in @gangs {
    var trial = copy gang
    heard = trial.type_line(typist, line)
    if heard[typist].starts_with("Error") {
      expect heard[@watcher] == ""
      return
    }
  }

  @in_both(gang => gang.type_line(typist, line))
}

// The thief is ready, proposes or votes, as the phase asks. It may not be their turn.
fn Twins.move_on(edit self, edit rng: random.Rng, seat: Seat) {
  view = @gangs[0].narrator(seat, Clock.monotonic()).view
  if view.stage is :voting(_) and seat != @watcher {
    return @in_both(gang => {
      (wish, fallback) = if rng.chance(0.25) { ("yes", "no") } else { ("no", "yes") }
      heard = gang.type_line(seat, "vote {wish}")
      heard_next = gang.type_line(seat, "vote {fallback}")
      seats.map(each => heard[each] + heard_next[each])
    })
  }

  left = Jewel.all.filter(jewel => not view.lost.has(jewel))
  line: Text = match view.stage {
    :bargaining | :over => "ready"
    :proposing => "propose {left.map(jewel => "{seated[rng.below(3)]} {jewel.name}").join(" ")}"
    :voting(_) => if rng.chance(0.25) { "vote yes" } else { "vote no" }
  }

  @in_both(gang => gang.type_line(seat, line))
}

test "until the end, nothing that a thief is sent depends on others' values, deals or ballots" (
  seed: Int,
) {
  var rng = random.new(seed)
  watcher = seats[rng.below(5)]
  var twins = Twins.new(edit rng, watcher)
  twins.in_both(gang => by_seat(gang.briefing(Clock.monotonic())))
  while not twins.has_ended() {
    _ = tasks.sleep(1s)  // A secret could show in the time that's left, too.
    now = Clock.monotonic()
    seat = seats[rng.below(5)]
    match rng.below(20) {
      0 => twins.in_both(gang => by_seat(gang.time_out(now)))
      1..=2 => twins.in_both(gang => by_seat(gang.leave(seat) + gang.resume(seat, "{seat}", now)))
      3..=4 => twins.conspire(edit rng)
      5..=7 if seat != watcher => twins.approach(edit rng, seat)
      5..=11 => {
        line = private_line(edit rng, watcher, seat)
        twins.in_both(gang => gang.type_line(watcher, line))
      }
      else => twins.move_on(edit rng, seat)
    }
  }
}

// All that five thieves are sent as they join a game with this seed.
fn letters_on_joining(seed: u64) -> List<Letter> {
  now = Clock.monotonic()
  var gang = empty_gang()
  seats.flat_map(
    seat => gang.join(Member { name: seated[seat], player: :person(""), client: seat }, seed, now)
  )
}

// With few seeds, a thief could find the one that gives their own values, and so learn the rest.
test "every bit of the seed counts" {
  plain = letters_on_joining(0)
  for bit in 0..64 { expect letters_on_joining(u64(1) << bit) != plain }
}

test "a game starts with just the roll call and the briefing, which is proved to keep secrets" (
  seed: u64,
) {
  now = Clock.monotonic()
  var gang = empty_gang()
  var letters = List<Letter>()
  for seat in seats {
    letters =
      gang.join(Member { name: seated[seat], player: :person("{seat}"), client: seat }, seed, now)
  }

  text = "eve slips into the den. Here: ann, bob, cat, dan, eve (5 of 5)."
  expect letters == seats.map(client => Letter { client, text }) + gang.briefing(now)
}
