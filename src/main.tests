// These tests run the real main on a simulated network and clock, so a wait takes no time and a
// race can be repeated.
import random
import tasks
import server/scenarios { checkpoint, close, send_sigterm, wait, write_bytes }

fn with_server(scenario: fn()) {
  scenarios.run(main, settings: ["--listen", "127.0.0.1:8090"], scenario)
}

// Returns what has arrived on the named connection, which is opened if it's new.
fn receive(connection: Str) -> Text { write_bytes(connection, "", 100ms).bytes().utf8_lossy() }

// Sends a line, and returns all that has arrived since the last read.
fn send(connection: Str, line: Str) -> Text {
  write_bytes(connection, "{line}\n", 1s).bytes().utf8_lossy()
}

const five: List<Text> = ["ann", "bob", "cat", "dan", "eve"]

// Returns the text that's between two others.
fn between(text: Str, before: Str, after: Str) -> Text {
  (text.cut_text(before).1 else panic("no \"{before}\" in: {text}")).cut_text(after).0
}

fn token_in(news: Str) -> Text { between(news, "type: resume ", "\n") }

// How a game of five people began.
type Opening {
  order: List<Text>,  // their names, in the order of their turns
  news: List<Text>,   // all that each was sent, in the order of `five`
}

// Each of the five has a connection of their own name, with nothing left to read.
fn start_game() -> Opening {
  replies = five.map(name => send(name, "join {name}"))
  news = List.filled_by(5, at => replies[at] + receive(five[at]))
  order = between(news[0], "in this order: ", ".").split_text(", ").map(name => "{name}")
  Opening { order, news }
}

fn Opening.token_of(self, name: Str) -> Text {
  token_in(@news[five.find(name) else panic("they're one of the five")])
}

// Returns ann's token.
fn start_alone() -> Text { token_in(send("ann", "join ann\nstart")) }

fn skip_news() {
  for name in five { _ = receive(name) }
}

fn all_send(names: [Text], line: Str) {
  for name in names { expect not send(name, line).contains("Error") }
}

const everything = "diamond ruby emerald sapphire opal pearl topaz"
const hint = "Type start to fill the empty seats with computers.\n"

test "a flag that's missing or out of range is an error, with exit code 2" with scenarios {
  (arguments, complaint) = each(
    ("", "--listen is needed"),
    ("--listen 127.0.0.1:8090 --move-time 0s", "--move-time must be 1s to 24h"),
    ("--listen 127.0.0.1:8090 --bargain-time 25h", "--bargain-time must be 1s to 24h"),
  )
  scenarios.run(main, autostart: false, () => {
    ended = scenarios.run_command(arguments)
    expect ended.exit_code == 2 and ended.stderr == "error: {complaint}\n"
  })
}

test "a newcomer gets the page of help that they ask for, and advice on mistakes" with scenarios {
  with_server(() => {
    _ = receive("ann")
    for line in ["help deals", "HELP offer"] {
      expect send("ann", line).starts_with("A deal is private to its two signers")
    }

    expect send("ann", "help me").starts_with("Commands:")
    _ = send("ann", "join ann")
    expect send("ann", "deals") == "Error: The game begins when there are five of you.\n"
    expect send("ann", "tell zed hi") == "Error: Nobody here has that name.\n"
    expect send("ann", "sign bob") == "Error: Type it like this: sign NAME NUMBER\n"
    expect send("ann", "quit") == "Goodbye.\n"
  })
}

test "players gather in a hideout, talk and leave" with scenarios {
  with_server(() => {
    expect receive("a").starts_with("FIVE THIEVES, SEVEN JEWELS\n")
    expect send("a", "say hello") == "Error: Join a gang first: join NAME\n"
    expect send("a", "join ann") == "ann slips into the den. Here: ann (1 of 5).\n{hint}"
    expect send("a", "join amy") == "Error: You're already in a gang.\n"
    expect send("b", "join Ann").ends_with("Error: That name is taken in this hideout.\n")
    expect send("b", "join bob") == "bob slips into the den. Here: ann, bob (2 of 5).\n{hint}"
    expect send("c", "join cat").ends_with("(3 of 5).\n{hint}")
    expect send("d", "join ann attic")
      .ends_with("ann slips into the attic. Here: ann (1 of 5).\n{hint}")

    expect send("a", "tell bob Psst").ends_with("You whisper to bob: Psst\n")
    expect send("b", "say Hello").ends_with("ann whispers: Psst\nbob says: Hello\n")
    expect receive("c") == "bob says: Hello\n"
    expect receive("d") == ""

    close("a")
    expect receive("c") == "ann leaves. Here: bob, cat (2 of 5).\n"
    expect write_bytes("c", "quit\nsay still here\n", 1s).is_closed()
    expect receive("b").ends_with("(2 of 5).\ncat leaves. Here: bob (1 of 5).\n")
  })
}

test "talk can't be padded to where a terminal wraps" with scenarios {
  with_server(() => {
    _ = start_game()
    padded = "hi{" ".repeat(70)}Signed (cat 1)"
    expect send("ann", "say {padded}") == "ann says: hi Signed (cat 1)\n"
    for name in five[1..] { expect receive(name) == "ann says: hi Signed (cat 1)\n" }
    expect send("ann", "tell bob {padded}") == "You whisper to bob: hi Signed (cat 1)\n"
    expect receive("bob") == "ann whispers: hi Signed (cat 1)\n"
  })
}

test "a thief can't have a name that reads as the server's own word" with scenarios {
  with_server(() => {
    _ = receive("a")
    for name in ["nobody", "nothing", "the", "Nobody"] {
      expect send("a", "join {name}") == "Error: The game uses that word. Choose another name.\n"
    }
  })
}

test "a line that's too long is skipped" with scenarios {
  size = each(509, 600, 100_000)
  with_server(() => {
    _ = send("a", "join ann")
    expect send("a", "say {"x".repeat(size)}") == "Error: A line can have at most 512 bytes.\n"
    expect send("a", "say short\r") == "ann says: short\n"
  })
}

test "of six who join at once, five make a gang and one starts the next" with scenarios {
  with_server(() => {
    six = ["ann", "bob", "cat", "dan", "eve", "fay"]
    heard = simulate(only: [], () => tasks.map(six, name => send(name, "join {name}")))
    expect heard.count(text => text.contains("\nThe gang is complete")) == 5
    expect heard.count(text => text.ends_with("(1 of 5).\n{hint}")) == 1
  })
}

test "a shutdown doesn't wait for an idle player" with scenarios {
  with_server(() => {
    _ = send("a", "join ann")
    since = checkpoint()
    send_sigterm()
    expect since.exit_codes() == [0]
    expect checkpoint().at - since.at < 1000
    expect receive("a") == "The server is shutting down.\n"
  })
}

test "a proposal fails, the next one passes, and the players can start again" with scenarios {
  with_server(() => {
    order = start_game().order
    [first, second, third, ..] = order else panic("there are five")
    at_stake = between(send(first, "look"), "loses their vote, and the ", " ")
    expect send(first, "propose me {everything}") == "Error: Wait until everyone is ready.\n"
    all_send(order, "ready")
    expect send(second, "propose me {everything}").ends_with("It's {first}'s turn to propose.\n")
    expect send(first, "propose me {everything}").contains("topaz (worth 100 to you)\n")
    all_send(order[..2], "vote yes")
    all_send(order[2..], "vote no")
    expect receive(first).contains(
      "{first}'s proposal fails, 2 for and 3 against. {first} loses their vote, and the {at_stake} is lost."
    )

    all_send(order, "ready")
    expect send(second, "propose me {everything}").contains("Error: Give out all of these")
    all_send([second], "propose {third} {everything.replace(at_stake, "")}")
    expect send(first, "vote no").ends_with("You lost your vote when your proposal failed.\n")
    all_send(order[1..], "vote yes")
    expect receive(first).contains("{second}'s proposal passes, 4 for and 0 against.")
    expect send(first, "join zed") == "zed slips into the den. Here: zed (1 of 5).\n{hint}"
  })
}

test "votes that arrive at once are each counted once" with scenarios {
  with_server(() => {
    order = start_game().order
    all_send(order, "ready")
    all_send([order[0]], "propose me {everything}")
    heard = simulate(only: [], () => tasks.map(five, name => send(name, "vote yes\nvote no")))
    expect heard.all(text => text.count("passes, 5 for and 0 against") == 1)
  })
}

test "each phase has its own time, which moves within it don't extend" with scenarios {
  with_server(() => {
    order = start_game().order
    wait(170s)
    all_send(order[1..], "ready")
    expect not receive(order[0]).contains("Time is up")
    wait(10s)
    expect receive(order[0]).starts_with("Time is up.\nThe bargaining is over. Divide the loot")

    wait(80s)
    expect send(order[0], "propose me {everything}").ends_with("[1:30 left]\n")
    all_send(order[1..3], "vote yes")
    wait(85s)
    expect not receive(order[0]).contains("Time is up")
    wait(6s)
    expect receive(order[0]).contains("proposal passes, 3 for and 2 against.")
  })
}

test "a game ends even if four leave and the fifth is silent" with scenarios {
  with_server(() => {
    _ = start_game()
    for name in five[1..] { close(name) }
    for _ in 0..5 { wait(272s) }
    heard = receive("ann")
    expect heard.count("proposed nothing in time") == 5
    expect heard.contains("all the loot is lost")
  })
}

test "in each round, the jewel that's announced as at stake is the one that's lost" with scenarios {
  with_server(() => {
    order = start_game().order
    for author in order[..4] {
      before = send("ann", "look")
      at_stake = between(before, "If it fails, {author} loses their vote, and the ", " ")
      expect between(before, "value it: ", ".").contains(at_stake)

      wait(272s)
      after = receive("ann")
      expect after.contains("in time. {author} loses their vote, and the {at_stake} is lost.\n")
      expect between(after, "value it: ", ".").split_text(", ").list()
        == between(before, "value it: ", ".")
          .split_text(", ")
          .filter(priced => not priced.starts_with(at_stake))
    }

    expect send("ann", "look").contains("{order[4]} loses their vote, and all of the loot is lost.")
  })
}

test "only a client that's in no gang is dropped for 10 minutes of silence" with scenarios {
  with_server(() => {
    _ = receive("idle")
    _ = send("waiting", "join ann")
    wait(11m)
    expect receive("idle") == "You've been silent for too long. Goodbye.\n"
    expect send("waiting", "look") == "Here: ann (1 of 5).\n"
  })
}

test "a thief who waits in a hideout is dropped 30 minutes after their last line" with scenarios {
  with_server(() => {
    for name in five[..2] { _ = send(name, "join {name}") }
    _ = receive("ann")
    wait(20m)
    expect send("bob", "look") == "Here: ann, bob (2 of 5).\n"
    wait(10m - 2s)
    expect receive("ann") == ""
    wait(2s)
    expect receive("ann") == "You've been silent for too long. Goodbye.\n"
    expect receive("bob") == "ann leaves. Here: bob (1 of 5).\n"

    wait(20m - 2s)
    expect receive("bob") == ""
    wait(2s)
    expect receive("bob") == "You've been silent for too long. Goodbye.\n"
  })
}

test "neither news nor part of a line moves a hideout's deadline" with scenarios {
  fragment = each("x", "x".repeat(600))
  gap = each(1, 12)  // in minutes
  with_server(() => {
    _ = send("ann", "join ann")
    _ = send("bob", "join bob")
    for minute in 0..29 {
      if minute % gap == 0 { _ = write_bytes("ann", fragment, 1ms) }
      wait(1m)
      expect send("bob", "say hello") == "bob says: hello\n"
    }

    wait(1m)
    expect receive("ann").ends_with("hello\nYou've been silent for too long. Goodbye.\n")
    expect receive("bob") == "ann leaves. Here: bob (1 of 5).\n"
  })
}

test "a thief whose time runs out as the fifth joins is dropped before the game, or not at all"
    with scenarios {
  offset = each(-2..=2)
  with_server(() => {
    for name in five { _ = receive(name) }
    joined = checkpoint()
    for name in five[..4] { _ = send(name, "join {name}") }
    wait(29m)
    simulate(only: [], () => {
      wait(30m - Duration.from_ms(checkpoint().at - joined.at + offset))
      _ = send("eve", "join eve")
    })

    heard = receive("ann")
    expect heard.contains("The gang is complete") != heard.contains("silent for too long")
    expect not receive("bob").contains("ann has gone")
  })
}

test "a thief who watched the game in silence can play again" with scenarios {
  with_server(() => {
    _ = start_game()
    for _ in 0..5 { wait(272s) }
    expect receive("ann").ends_with("To play again, type join NAME.\n")
    expect send("ann", "join ann") == "ann slips into the den. Here: ann (1 of 5).\n{hint}"
  })
}

test "a thief who stops halfway through a line isn't dropped from the game" with scenarios {
  with_server(() => {
    _ = start_game()
    _ = write_bytes("ann", "say hel", 1ms)
    for _ in 0..3 { wait(272s) }
    expect not receive("ann").contains("silent for too long")
    expect send("ann", "lo") == "ann says: hello\n"
  })
}

test "whatever a thief has left unfinished, they stay for the game and 10 minutes more"
    with scenarios {
  fragment = each("", "say hel", "x".repeat(600))
  is_early = each(true, false)
  settings = ["--listen", "127.0.0.1:8090", "--bargain-time", "12m"]
  scenarios.run(main, settings: settings, () => {
    for name in five[..4] { _ = send(name, "join {name}") }
    if is_early { _ = write_bytes("ann", fragment, 1ms) }
    _ = send("eve", "join eve")
    if not is_early { _ = write_bytes("ann", fragment, 1ms) }

    for _ in 0..68 + 9 { wait(1m) }  // The game runs out in its 68th minute.
    expect receive("ann").ends_with("To play again, type join NAME.\n")
    wait(1m)
    expect receive("ann") == "You've been silent for too long. Goodbye.\n"
  })
}

test "silence counts from a client's last line or the end of its game, whichever is later"
    with scenarios {
  spoke_at = each(0, 5, 14, 22, 25, 31)  // in minutes, of a game that runs out in its 23rd
  with_server(() => {
    _ = start_game()
    for minute in 0..max(spoke_at, 23) + 9 {
      if minute == spoke_at {
        expect not send("ann", "help").contains("silent for too long")
      }

      wait(1m)
    }

    expect not receive("ann").contains("silent for too long")
    wait(61s)
    expect receive("ann") == "You've been silent for too long. Goodbye.\n"
  })
}

test "two thieves sign a deal that nobody else hears of, and it's enforced and settled"
    with scenarios {
  with_server(() => {
    order = start_game().order
    [buyer, seller, rival, ..] = order else panic("there are five")
    terms = "{buyer} pays 5; {seller} votes yes on {buyer}'s proposal"
    expect send(buyer, "offer {seller} i pay 5, you vote yes on mine")
      == "You offer ({seller} 1): {terms}.\n"
    expect receive(seller) == "{buyer} offers: {terms}. Type sign {buyer} 1, or drop {buyer} 1.\n"
    expect send(seller, "sign {buyer} 1") == "Signed ({buyer} 1): {terms}.\n"
    expect send(buyer, "deals") == "Signed ({seller} 1): {terms}.\n".repeat(2)
    expect send(rival, "deals") == "You have no deals, and no open offers.\n"

    all_send([rival], "offer {seller} i pay 9, you vote no on {buyer}'s")
    expect send(seller, "sign {rival} 1")
      .ends_with("Error: That could make {seller} vote both ways on {buyer}'s proposal.\n")
    expect receive(rival) == ""
    all_send([seller], "drop {rival} 1")
    expect receive(rival) == "Dropped by {seller} ({seller} 1).\n"
    all_send([seller], "offer {order[4]} you pay 3 unless {buyer}'s passes")
    all_send([order[4]], "sign {seller} 1")

    all_send(order, "ready")
    all_send([buyer], "propose me {everything}")
    expect receive(seller).contains("You're bound by a deal: type vote yes.")
    expect send(seller, "vote no") == "Error: You signed a deal to vote yes.\n"

    all_send(order[..4], "vote yes")
    reckoning = send(order[4], "vote no")
    expect reckoning.contains(
      "Round 1, {buyer} and {seller}: {terms}.\n    {buyer} pays up: 5 coins.\n"
    )
    expect reckoning.contains(
      "{buyer} 125 = 100 in jewels + 25 in coins\n  {seller}  35 = 0 in jewels + 35 in coins\n"
    )
    expect reckoning.contains("Against: {order[4]}.\n")
    expect between(reckoning, "Playing both sides:\n  ", "\n\n")
      == "{seller}, on {buyer}'s proposal, had deals with {buyer} (for) and with {order[4]} (against)."
    expect reckoning.contains("\n{buyer} wins.\n")
  })
}

test "an offer that's signed and withdrawn at once ends one way, for both thieves" with scenarios {
  with_server(() => {
    _ = start_game()
    all_send(["ann"], "offer bob i pay 5")
    moves = [("ann", "drop bob 1"), ("bob", "sign ann 1")]
    heard = simulate(only: [], () => tasks.map(moves, ((name, line)) => send(name, line)))
    expect heard.count(text => text.contains("Error: There's no such offer")) == 1
    expect heard.all(text => text.contains("Signed")) != heard.all(text => text.contains("Dropped"))
  })
}

test "a player who was cut off gets their seat and their offers back" with scenarios {
  with_server(() => {
    token = start_game().token_of("ann")
    close("ann")
    expect send("bob", "offer ann i pay 5").contains("ann has gone, but their deals stand.\n")
    expect write_bytes("guess", "resume {"0".repeat(32)}\n", 1s).is_closed()
    expect send("bob", "resume {token}") == "Error: You're already in a gang.\n"

    expect send("again", "resume {token}").contains("bob offers: bob pays 5.")
    expect send("again", "sign bob 1") == "Signed (bob 1): bob pays 5.\n"
    expect receive("bob") == "ann is back.\nSigned (ann 1): bob pays 5.\n"
  })
}

test "a whisper to a thief who has gone is refused, until they're back" with scenarios {
  has_quit = each(false, true)
  with_server(() => {
    token = start_game().token_of("cat")
    if has_quit { _ = send("cat", "quit") } else { close("cat") }
    expect receive("ann") == "cat has gone, but their deals stand.\n"
    expect send("ann", "tell cat hello") == "Error: cat has gone, and can't hear you.\n"

    _ = send("again", "resume {token}")
    expect send("ann", "tell cat hello") == "cat is back.\nYou whisper to cat: hello\n"
    expect receive("again") == "ann whispers: hello\n"
  })
}

test "a whisper that crosses its listener's quit is either heard or refused" with scenarios {
  with_server(() => {
    _ = start_game()
    moves = [("ann", "tell cat hello"), ("cat", "quit")]
    heard = simulate(only: [], () => tasks.map(moves, ((name, line)) => send(name, line)))
    was_heard = heard[1].contains("ann whispers: hello\n")
    expect heard[0].contains("You whisper to cat") == was_heard
    expect heard[0].contains("can't hear you") != was_heard
  })
}

test "talking, dealing, leaving and resuming don't buy time" with scenarios {
  with_server(() => {
    token = start_game().token_of("ann")
    wait(170s)
    all_send(["ann"], "say wait\ntell bob wait\nlook\noffer bob i pay 1\noffer bob i pay 2")
    all_send(["bob"], "sign ann 1\ndrop ann 2")
    close("ann")
    all_send(["ann"], "resume {token}")
    expect not receive("cat").contains("Time is up")
    wait(11s)
    expect receive("cat").starts_with("Time is up.\nThe bargaining is over.")
  })
}

test "the flags set each phase's time, and waiting for a gang uses none of it" with scenarios {
  settings = ["--listen", "127.0.0.1:8090", "--bargain-time", "20s", "--move-time", "5s"]
  scenarios.run(main, settings: settings, () => {
    all_send(["ann"], "join ann")
    wait(1m)
    for name in five[1..4] { _ = send(name, "join {name}") }
    expect send("eve", "join eve").ends_with("[0:20 left]\n")
    wait(22s)
    expect receive("eve").ends_with("[0:05 left]\n")
    wait(6s)
    expect receive("eve").ends_with("[0:20 left]\n")
  })
}

test "when several resume one seat at once, only one keeps it" with scenarios {
  with_server(() => {
    token = start_game().token_of("ann")
    heard = simulate(only: [], () => tasks.map_index(3, i => send("new-{i}", "resume {token}")))
    expect heard.count(text => text.ends_with("resumed on another connection.\n")) == 2
    expect receive("ann") == "Your seat was resumed on another connection.\n"
    expect not receive("bob").contains("has gone")
  })
}

test "a game that everyone has left is forgotten" with scenarios {
  with_server(() => {
    token = start_game().token_of("ann")
    for name in five { close(name) }
    wait(1s)
    expect send("again", "resume {token}")
      .ends_with("That token is wrong, or its game has ended.\n")
  })
}

test "a hideout that was left empty can be used again" with scenarios {
  with_server(() => {
    _ = send("a", "join ann\nquit")
    expect send("b", "join bob").ends_with("Here: bob (1 of 5).\n{hint}")
  })
}

test "a game that ends doesn't scatter those who are gathering in its hideout" with scenarios {
  with_server(() => {
    _ = start_game()
    _ = send("fay", "join fay")
    for name in five { close(name) }
    wait(1s)
    expect send("gus", "join gus").ends_with("Here: fay, gus (2 of 5).\n{hint}")
  })
}

test "two games with the same names have their own values, news and clocks" with scenarios {
  with_server(() => {
    values = start_game().news.map(text => values_shown(text))
    wait(1m)
    for name in five { _ = send("other-{name}", "join {name}") }
    expect five.any(name => not values.has(values_shown(send("other-{name}", "look"))))
    all_send(["other-ann"], "say hello\ntell bob psst\noffer bob i pay 5\nready")
    expect receive("bob") == ""

    wait(2m)
    expect receive("bob").starts_with("Time is up.")
    expect not receive("other-bob").contains("Time is up.")
    wait(1m)
    expect receive("other-bob").starts_with("Time is up.")
    expect receive("bob") == ""
  })
}

test "a flood of lines is slowed down, and none is lost" with scenarios {
  with_server(() => {
    _ = send("a", "join ann")
    _ = send("b", "join bob")
    _ = write_bytes("a", "say spam\n".repeat(200), 100ms)
    at_first = receive("b").count("ann says: spam\n")
    expect 50 <= at_first <= 60
    wait(20s)
    expect at_first + receive("b").count("ann says: spam\n") == 200
  })
}

test "a thief who keeps reconnecting can't flood a slow reader out of the game" with scenarios {
  with_server(() => {
    token = start_game().token_of("ann")
    burst = "say {"x".repeat(500)}\n".repeat(49)
    _ = tasks.map_index(30, at => {
      wait(50ms * at)
      write_bytes("ann-{at}", "resume {token}\n{burst}", 1ms)
    })

    expect not receive("bob").contains("You fell too far behind.")
    expect send("bob", "ready").contains("bob is ready.\n")
  })
}

test "however a thief comes and goes, the others hear from them at no more than the line rate" (
  seed: Int,
  has_begun: Bool,
  is_talkative: Bool,
) with scenarios {
  with_server(() => {
    arrival: Text = if has_begun { "resume {start_game().token_of("ann")}" } else { "join ann" }
    _ = send("bob", if has_begun { "look" } else { "join bob" })

    var rng = random.new(seed)
    visits = List.filled_by(if is_talkative { 8 } else { 90 }, _ => {
      talk = if rng.chance(0.5) { "say hi\n" } else { "tell bob hi\n" }
      "{arrival}\n{talk.repeat(if is_talkative { rng.between(10, 45) } else { 0 })}quit\n"
    })

    since = checkpoint()
    _ = tasks.map_index(visits.size, at => {
      wait(5ms * at)
      write_bytes("ann-{at}", visits[at], 1ms)
    })

    heard = write_bytes("bob", "", 1ms).bytes().utf8_lossy()
    lines = heard.count(": hi\n") + heard.count("ann is back.") + heard.count("ann slips into")
    expect 50 <= lines <= 50 + (checkpoint().at - since.at) / 100
  })
}

test "every kind of line counts toward the line rate" with scenarios {
  line = each("", "help", "look", "nonsense", "say \u{1b}", "x".repeat(513))
  with_server(() => {
    _ = send("b", "join bob")
    _ = write_bytes("a", "{line}\n".repeat(80) + "join ann\n", 1ms)
    wait(2s)
    expect receive("b") == ""
    wait(2s)
    expect receive("b").starts_with("ann slips into the den.")
  })
}

// The values that a thief is shown in this text, in the order of `everything`.
fn values_shown(text: Str) -> List<Text> {
  priced = between(text, "as only you value it: ", ".")
  everything.words().map(jewel => between(priced, "{jewel} ", ","))
}

// A thief's row in the reckoning's table of values.
fn values_revealed(reckoning: Str, name: Str) -> List<Text> {
  row = between(between(reckoning, "marks who got it", "\n\n"), "\n  {name} ", "\n")
  row.words().map(cell => cell.trim_prefix("*"))
}

test "each thief is shown the values that are revealed as theirs, and has their own token"
    with scenarios {
  with_server(() => {
    opening = start_game()
    heard = opening.news
    for at, name in five {
      values = values_shown(heard[at])
      token = token_in(heard[at])
      expect heard.count(text => values_shown(text) == values) == 1
      expect token.size == 32 and heard.count(text => text.contains(token)) == 1
      expect values_shown(send(name, "look")) == values

      close(name)
      resumed = send(name, "resume {token}")
      expect resumed.contains("\n{name} is back.\n")
      expect values_shown(resumed) == values
    }

    all_send(five, "ready")
    all_send([opening.order[0]], "propose me {everything}")
    all_send(five, "vote yes")
    reckoning = receive("ann")
    for at, name in five {
      expect values_revealed(reckoning, name) == values_shown(heard[at])
    }
  })
}

test "start fills the empty seats with computers, who take the first free names" with scenarios {
  with_server(() => {
    expect send("outsider", "start").ends_with("\nError: Join a gang first: join NAME\n")
    _ = send("ann", "join ann")
    _ = send("jay", "join jay")
    expect receive("ann") == "jay slips into the den. Here: ann, jay (2 of 5).\n"

    heard = [send("jay", "start"), receive("ann")]
    arrivals = """
      crow (computer) slips into the den. Here: ann, jay, crow (3 of 5).
      magpie (computer) slips into the den. Here: ann, jay, crow, magpie (4 of 5).
      raven (computer) slips into the den. Here: ann, jay, crow, magpie, raven (5 of 5).
      If you're cut off, connect again and type: resume
      """
    for text in heard {
      token = token_in(text)
      expect text.starts_with("{arrivals} {token}\nThe gang is complete")
      expect heard.count(other => other.contains(token)) == 1
    }

    order = between(heard[0], "in this order: ", ".")
    computers = order.split_text(", ").filter(name => name is not "ann" | "jay")
    expect send("ann", "look").contains("\nComputers: {computers.join(", ")}.\n")
    expect send("ann", "start") == "Error: The game has already begun.\n"
    expect send("ann", "tell crow hello") == "Error: crow only listens to offers.\n"
    expect send("outsider", "join bob") == "bob slips into the den. Here: bob (1 of 5).\n{hint}"
  })
}

test "a game of five people has no computers, and can't be started again" with scenarios {
  with_server(() => {
    heard = start_game().news
    expect heard.map(text => text.count(hint)) == [1, 1, 1, 1, 0]
    expect not (heard.join("") + send("ann", "look")).contains("Computers:")
    expect send("ann", "start") == "Error: The game has already begun.\n"
  })
}

test "when two start as a fifth joins, one game begins" with scenarios {
  with_server(() => {
    for name in five[..4] { _ = send(name, "join {name}") }
    moves = [("ann", "start"), ("bob", "start"), ("eve", "join eve")]
    heard = simulate(only: [], () => tasks.map(moves, ((name, line)) => send(name, line)))
    has_eve = heard[2].contains("The gang is complete")
    expect heard[2].ends_with("(1 of 5).\n{hint}") != has_eve
    expect heard.count(text => text.contains("already begun")) == if has_eve { 2 } else { 1 }

    seen = receive("cat")
    expect seen.count("The gang is complete") == 1 and seen.contains("Computers: crow.") != has_eve
  })
}

const wrong_token = "Error: That token is wrong, or its game has ended.\n"

test "a lone player's game is kept for five minutes each time that they leave" with scenarios {
  absence = each(301s, 6m)
  scenarios.run(main, settings: ["--listen", "127.0.0.1:8090", "--bargain-time", "1h"], () => {
    token = start_alone()
    expect send("ann", "offer crow i pay 1").contains("\nSigned (crow ")
    for away in [4m, 299s] {
      close("ann")
      wait(away)
      expect between(send("ann", "resume {token}"), "Signed (crow ", "\n")
        .ends_with(": ann pays 1.")
      wait(6m)
    }

    close("ann")
    wait(absence)
    expect send("ann", "resume {token}").ends_with(wrong_token)
  })
}

test "a deserted game's clock runs on, and its timeouts don't keep it longer" with scenarios {
  is_in_time = each(true, false)
  scenarios.run(main, settings: ["--listen", "127.0.0.1:8090", "--move-time", "1h"], () => {
    token = start_alone()
    _ = send("ann", "quit")
    wait(if is_in_time { 4m } else { 6m })
    heard = send("again", "resume {token}")
    expect heard.contains(if is_in_time { " left]\nComputers: " } else { wrong_token })
    expect not heard.contains("Bargain now")
  })
}

test "a deserted game that runs out is forgotten" with scenarios {
  settings = ["--listen", "127.0.0.1:8090", "--bargain-time", "1s", "--move-time", "1s"]
  scenarios.run(main, settings: settings, () => {
    token = start_alone()
    close("ann")
    wait(1m)
    expect send("again", "resume {token}").ends_with(wrong_token)
    wait(5m)
    expect send("bob", "join bob").ends_with(hint)
  })
}

test "of two who buy a computer's vote both ways at once, just one gets it" with scenarios {
  with_server(() => {
    for name in five[..2] { _ = send(name, "join {name}") }
    opening = send("ann", "start")
    author = between(opening, "in this order: ", ",")
    seller = between(opening, "Computers: ", ".").cut_last(' ').1 else panic("there are three")
    moves = [
      ("ann", "offer {seller} you vote yes on {author}'s if you get {everything}"),
      ("bob", "offer {seller} i pay 30, you vote no on {author}'s"),
    ]
    heard = simulate(only: [], () => tasks.map(moves, ((name, line)) => send(name, line)))
    expect heard.count(text => text.contains("\nSigned ({seller} ")) == 1
  })
}

test "a newcomer is told how to play alone, and can see a game through" with scenarios {
  with_server(() => {
    expect receive("ann").contains("To play alone, join and then type start")
    expect send("ann", "help").contains("\n  start  ")
    _ = start_alone()
    for _ in 0..5 { wait(272s) }
    heard = receive("ann")
    expect heard.count("== The reckoning ==") == 1 and heard.contains("To play again")
    expect heard.count("proposed nothing") == heard.count("ann proposed nothing")
  })
}

// README.md has these lines, so change it too.
test "the README's first game goes as it says, whoever has the first turn" with scenarios {
  with_server(() => {
    var first_authors = Set<Text>()
    while first_authors.size < 5 {
      wait(1s)  // This keeps it under the line rate.
      _ = send("ann", "join ann")
      first_authors.add(between(send("ann", "start"), "in this order: ", ","))
      expect send("ann", "offer crow i pay 1 if i get ruby").contains("\nSigned (crow ")
      expect send("ann", "offer jay you pay 5").contains("\nDropped by jay ")
      expect send("ann", "deals").contains("): ann pays 1 if ann gets ruby.\n")
      expect send("ann", "auto").contains("\nThe scores:\n")
    }
  })
}

test "auto is refused outside a game, in the same words as ready" with scenarios {
  line = each("auto", "ready")
  with_server(() => {
    expect send("outsider", "help").contains("\n  auto  ")
    expect send("outsider", line) == "Error: Join a gang first: join NAME\n"
    for name in five[..2] { _ = send(name, "join {name}") }
    expect send("bob", line) == "Error: The game begins when there are five of you.\n"
    expect not between(send("bob", "start"), "Computers: ", ".").contains("bob")
  })
}

const seat_is_taken = "Error: A computer is playing your seat.\n"

test "a thief who has handed over can talk, leave and come back, but not play" with scenarios {
  with_server(() => {
    token = start_game().token_of("bob")
    expect send("bob", "auto").starts_with("bob hands their seat to a computer.\n")
    for line in ["ready", "offer cat i pay 1", "auto"] { expect send("bob", line) == seat_is_taken }

    skip_news()
    expect send("bob", "say back soon") == "bob says: back soon\n"
    for name in ["ann", "cat", "dan", "eve"] { expect receive(name) == "bob says: back soon\n" }
    expect send("cat", "tell bob hello") == "You whisper to bob: hello\n"
    expect send("bob", "tell cat bye") == "cat whispers: hello\nYou whisper to cat: bye\n"

    _ = send("bob", "quit")
    expect send("cat", "tell bob hello").ends_with("Error: bob has gone, and can't hear you.\n")
    resumed = send("again", "resume {token}")
    expect resumed.contains("\nbob is back.\n== Round 1")
      and resumed.contains("\nComputers: bob.\n")
    expect send("again", "ready") == seat_is_taken
  })
}

test "after auto, a game that began with five people is kept when they've all left" with scenarios {
  is_in_time = each(true, false)
  scenarios.run(main, settings: ["--listen", "127.0.0.1:8090", "--bargain-time", "1h"], () => {
    token = start_game().token_of("ann")
    _ = send("bob", "auto")
    for name in five { close(name) }
    wait(if is_in_time { 4m } else { 6m })
    expect send("again", "resume {token}")
      .contains(if is_in_time { "\nComputers: bob.\n" } else { wrong_token })
  })
}

test "when all five hand over at once, they all see the reckoning, and can play again"
    with scenarios {
  with_server(() => {
    _ = start_game()
    for heard in simulate(only: [], () => tasks.map(five, name => send(name, "auto"))) {
      expect heard.count(" hands their seat to a computer.\n") == 5
      expect heard.count("== The reckoning ==") == 1
      expect heard.ends_with("To play again, type join NAME.\n")
    }

    _ = start_alone()
    expect send("ann", "ready").starts_with("ann is ready.\n")
  })
}

test "an offer that's signed as its maker hands over is either signed or dropped" with scenarios {
  with_server(() => {
    _ = start_game()
    _ = send("bob", "offer cat i pay 3")
    moves = [("bob", "auto"), ("cat", "sign bob 1")]
    heard = simulate(only: [], () => tasks.map(moves, ((name, line)) => send(name, line)))
    is_dropped = heard[0].contains("Dropped by bob (cat 1).")
    expect heard[1].contains("Error: There's no such offer") == is_dropped
    expect send("bob", "deals").contains("Signed (cat 1): bob pays 3.") != is_dropped
  })
}

fn stray_words_error(verb: Str) -> Text {
  "Error: {verb} takes no other words. To talk, begin with say.\n"
}

test "talk that begins with start, auto, quit or ready is refused, and nobody else hears of it"
    with scenarios {
  with_server(() => {
    _ = receive("ann")
    expect send("ann", "quit now") == stray_words_error("quit")
    _ = send("ann", "join ann")
    expect send("ann", "start when bob gets here") == stray_words_error("start")
    for name in five[1..] { _ = send(name, "join {name}") }
    expect receive("ann").contains("\nThe gang is complete")
    skip_news()

    expect send("ann", "AUTO off") == stray_words_error("auto")
    expect send("ann", "quit stalling, bob") == stray_words_error("quit")
    expect send("ann", "ready when you are") == stray_words_error("ready")
    for name in five[1..] { expect receive(name) == "" }
    expect send("ann", "ready   ") == "ann is ready.\n"

    _ = send("ann", "auto")
    expect send("ann", "auto off") == stray_words_error("auto")
  })
}
