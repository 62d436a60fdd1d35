// The games that are being kept after their last person left, in case anyone comes back.
import shared_state { KeyQueue, Table, Visitor }
import ./gang { GangId }

const max_time_kept = 5m
const max_games_kept = 1000

// Both fields always have the same games.
pub type DesertedGames {
  queue: KeyQueue<GangId> = KeyQueue(),  // in the order that they were left
  left_at: Table<GangId, MonotonicTime> = Table(),
}

pub fn DesertedGames.new() -> DesertedGames { DesertedGames {} }

pub fn DesertedGames.visit_tables(edit self, edit visitor: Visitor) {
  @queue.visit(edit visitor)
  @left_at.visit(edit visitor)
}

// A game that's here already keeps its place and its time.
pub fn DesertedGames.add(edit self, id: GangId, now: MonotonicTime) {
  if @queue.has(id) { return }
  @queue.push_back(id)
  @left_at.put(id, now)
}

pub fn DesertedGames.remove(edit self, id: GangId) {
  @queue.remove(id)
  @left_at.remove(id)
}

// The game that was left longest, if its time is up or there are too many.
pub fn DesertedGames.next_to_forget(self, now: MonotonicTime) -> GangId? {
  id = try @queue.first()
  if now - @left_at.at(id) >= max_time_kept or @queue.size() > max_games_kept { id } else { none }
}
