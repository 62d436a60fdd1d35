pub fn holds_nothing(games: DesertedGames) -> Bool {
  games.queue.is_empty() and games.left_at.is_empty()
}

test "a game's five minutes start again only if someone came back to it" {
  var games = DesertedGames.new()
  start = Clock.monotonic()
  was_resumed = each(false, true)
  games.add(7, start)
  if was_resumed { games.remove(7) }
  games.add(7, start + 1m)

  end = start + if was_resumed { 6m } else { 5m }
  expect games.next_to_forget(end - 1ms) is none
  expect games.next_to_forget(end) == 7
}
