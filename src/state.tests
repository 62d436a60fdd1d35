// A new server whose first game has just begun.
fn with_one_game() -> State {
  var state = State { pace: Pace { bargain_time: 3m, move_time: 1m } }, tx = Tx.for_test()
  for name in ["ann", "bob", "cat", "dan", "eve"] {
    client = state.connect(edit tx)
    state.run(edit tx, client, :join(name, "den"))
  }

  state
}

// What the first to join is told as that game starts, without the tokens.
fn first_opening() -> Text {
  var state = with_one_game()
  state.post.collect(0).text.cut_text("The gang is complete").1 else panic("the game has begun")
}

// Nothing differs between these servers but their random numbers, not even the time.
test "the same joins at the same time get other values, turns and stakes" {
  openings = List.filled_by(40, _ => first_opening())
  (marker, least) = each(("value it: ", 35), ("in this order: ", 20), ("vote, and the ", 5))
  kinds = Set.of(openings.filter_map(text => text.cut_text(marker).1?.cut('\n').0))
  expect kinds.size >= least
}

test "a timeout that's noticed just before the thieves move on doesn't end the next phase" {
  var state = with_one_game(), tx = Tx.for_test()
  _ = tasks.sleep(3m)
  expect state.gangs.at(0).is_overdue(Clock.monotonic())
  for client in 0..5 { state.run(edit tx, client, :move(:act(:ready))) }
  state.time_out(edit tx, 0)
  expect not state.post.collect(0).text.contains("Time is up")
}

test "a whisper is refused if its listener has fallen too far behind to be sent it" {
  var state = with_one_game(), tx = Tx.for_test()
  _ = state.post.collect(2)
  state.post.send(edit tx, 2, "x".repeat((512 << 10) + each(-5, 5)))
  expect state.run(edit tx, 0, :move(:tell("cat", "hello"))) fails Mistake {
    advice: "cat has gone, and can't hear you.",
  }
}
