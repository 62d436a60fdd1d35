// A new server whose first game has just begun.
fn with_one_game() -> State {
  var state = State { pace: Pace { bargain_time: 3m, move_time: 1m } }, tx = Tx.for_test()
  for name in ["ann", "bob", "cat", "dan", "eve"] {
    client = state.connect(edit tx)
    state.run(edit tx, client, :join(name, "den"))
  }

  state
}

// What the first to join is told as that game starts, without the tokens.
fn first_opening() -> Text {
  var state = with_one_game()
  state.post.collect(0).text.cut_text("The gang is complete").1 else panic("the game has begun")
}

// Nothing differs between these servers but their random numbers, not even the time.
test "the same joins at the same time get other values, turns and stakes" {
  openings = List.filled_by(40, _ => first_opening())
  (marker, least) = each(("value it: ", 35), ("in this order: ", 20), ("vote, and the ", 5))
  kinds = Set.of(openings.filter_map(text => text.cut_text(marker).1?.cut('\n').0))
  expect kinds.size >= least
}

test "a timeout that's noticed just before the thieves move on doesn't end the next phase" {
  var state = with_one_game(), tx = Tx.for_test()
  _ = tasks.sleep(3m)
  expect state.gangs.at(0).is_overdue(Clock.monotonic())
  for client in 0..5 { state.run(edit tx, client, :move(:act(:ready))) }
  state.time_out(edit tx, 0)
  expect not state.post.collect(0).text.contains("Time is up")
}

test "a whisper is refused if its listener has fallen too far behind to be sent it" {
  var state = with_one_game(), tx = Tx.for_test()
  _ = state.post.collect(2)
  state.post.send(edit tx, 2, "x".repeat((512 << 10) + each(-5, 5)))
  expect state.run(edit tx, 0, :move(:tell("cat", "hello"))) fails Mistake {
    advice: "cat has gone, and can't hear you.",
  }
}

// Starts a game alone, leaves it, and returns the token.
fn State.desert_a_game(edit self) -> Text {
  var tx = Tx.for_test()
  client = @connect(edit tx)
  @run(edit tx, client, :join("ann", "den"))
  @run(edit tx, client, :start)
  [token] = @gangs.at(@gang_id(client)).tokens() else panic("only a person has a token")
  @disconnect(edit tx, client)
  token
}

test "at most 1,000 deserted games are kept, and the one left longest is forgotten first" {
  var state = State { pace: Pace { bargain_time: 3m, move_time: 1m } }, tx = Tx.for_test()
  tokens = List.filled_by(1000, _ => state.desert_a_game())
  expect tokens.all(token => state.tokens.has(token))

  client = state.connect(edit tx)
  state.run(edit tx, client, :resume(tokens[0]))
  state.disconnect(edit tx, client)
  _ = state.desert_a_game()
  expect tokens.filter(token => not state.tokens.has(token)) == [tokens[1]]
  expect state.gangs.size() == 1000

  _ = tasks.sleep(5m)
  state.forget_deserted()
  expect state.gangs.is_empty() and state.tokens.is_empty() and state.allowances.is_empty()
  expect deserted.holds_nothing(state.deserted)
}
