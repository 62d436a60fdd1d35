// These tests run the real main on a simulated network and clock, so a wait takes no time and a
// race can be repeated.
import tasks
import server/scenarios { checkpoint, close, send_sigterm, write_bytes }

fn with_server(scenario: fn()) {
  scenarios.run(main, settings: ["--listen", "127.0.0.1:8090"], scenario)
}

// Returns what has arrived on the named connection, which is opened if it's new.
fn receive(connection: Str) -> Text { write_bytes(connection, "", 100ms).bytes().utf8_lossy() }

// Sends a line, and returns all that has arrived since the last read.
fn send(connection: Str, line: Str) -> Text {
  write_bytes(connection, "{line}\n", 1s).bytes().utf8_lossy()
}

test "players gather in a hideout, talk and leave" with scenarios {
  with_server(() => {
    expect receive("a").starts_with("FIVE THIEVES, SEVEN JEWELS\n")
    expect send("a", "say hello") == "Error: Join a gang first: join NAME\n"
    expect send("a", "join ann") == "ann slips into the den. Here: ann (1 of 5).\n"
    expect send("a", "join amy") == "Error: You're already in a gang.\n"
    expect send("b", "join Ann").ends_with("Error: That name is taken in this hideout.\n")
    expect send("b", "join bob") == "bob slips into the den. Here: ann, bob (2 of 5).\n"
    expect send("c", "join cat").ends_with("(3 of 5).\n")
    expect send("d", "join ann attic").ends_with("ann slips into the attic. Here: ann (1 of 5).\n")

    expect send("a", "tell bob Psst").ends_with("You whisper to bob: Psst\n")
    expect send("b", "say Hello").ends_with("ann whispers: Psst\nbob says: Hello\n")
    expect receive("c") == "bob says: Hello\n"
    expect receive("d") == ""

    close("a")
    expect receive("c") == "ann leaves. Here: bob, cat (2 of 5).\n"
    expect write_bytes("c", "quit\nsay still here\n", 1s).is_closed()
    expect receive("b").ends_with("(2 of 5).\ncat leaves. Here: bob (1 of 5).\n")
  })
}

test "a line that's too long is skipped" with scenarios {
  with_server(() => {
    _ = send("a", "join ann")
    expect send("a", "say {"x".repeat(600)}") == "Error: A line can have at most 512 bytes.\n"
    expect send("a", "say short\r") == "ann says: short\n"
  })
}

test "of six who join at once, five make a gang and one starts the next" with scenarios {
  with_server(() => {
    six = ["ann", "bob", "cat", "dan", "eve", "fay"]
    heard = simulate(only: [], () => tasks.map(six, name => send(name, "join {name}")))
    expect heard.count(text => text.contains("(5 of 5)")) == 5
    expect heard.count(text => text.ends_with("(1 of 5).\n")) == 1
  })
}

test "a shutdown doesn't wait for an idle player" with scenarios {
  with_server(() => {
    _ = send("a", "join ann")
    since = checkpoint()
    send_sigterm()
    expect since.exit_codes() == [0]
    expect checkpoint().at - since.at < 1000
    expect receive("a") == "The server is shutting down.\n"
  })
}
