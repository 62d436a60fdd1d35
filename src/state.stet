// The state that all connections share: the gangs, and who is in which. A change runs on a draft,
// so if it fails or panics, the state stays as it was and nothing is sent.
import codec
import rate_limit { Bucket, BucketLimit, Decision }
import shared_state { SharedState, Table, Tx, Visitor }
import tasks
import ./command { Command, Mistake, Move }
import ./deserted { DesertedGames }
import ./gang { Gang, GangId, Member, Pace, mood_count }
import ./help
import ./loot { Seat, thief_count }
import ./post { ClientId, Letter, Post }

pub shared port Shared = SharedState<State>

// This is far faster than anyone types. Without it, a flood of talk could fill the other players'
// outboxes, and get them disconnected. It applies to each seat as well as to each connection, since
// a new connection costs nothing.
pub const line_rate: BucketLimit = BucketLimit { n: 10, per: 1s, burst: 50 }

pub type State {
  pace: Pace,
  pub post: Post = Post.new(),
  gangs: Table<GangId, Gang> = Table(),
  allowances: Table<GangId, [Bucket; thief_count]> = Table(),  // by seat
  gang_of: Table<ClientId, GangId> = Table(),
  gathering: Table<Text, GangId> = Table(),  // the gang in each hideout that still has room
  tokens: Table<Text, GangId> = Table(),     // for each seat in a game that has begun
  deserted: DesertedGames = DesertedGames.new(),
  next_gang: GangId = 0,
}

fn State.visit_tables(edit self, edit visitor: Visitor) {
  @post.visit_tables(edit visitor)
  @gangs.visit(edit visitor)
  @allowances.visit(edit visitor)
  @gang_of.visit(edit visitor)
  @gathering.visit(edit visitor)
  @tokens.visit(edit visitor)
  @deserted.visit_tables(edit visitor)
}

pub fn new(pace: Pace) -> SharedState<State> {
  shared_state.new(State { pace }, State.visit_tables)
}

pub fn State.connect(edit self, edit tx: Tx) -> ClientId {
  client = @post.open()
  @post.send(edit tx, client, help.welcome)
  client
}

// It's safe to call this twice.
pub fn State.disconnect(edit self, edit tx: Tx, client: ClientId) {
  @post.close(client)
  id = @gang_of.get(client) else return
  @gang_of.remove(client)
  letters = @gangs.at_to_edit(id).leave(client)
  @follow_up(edit tx, id, letters)
}

pub type Whereabouts = outside | waiting | playing

pub fn State.whereabouts(self, client: ClientId) -> Whereabouts {
  id = @gang_of.get(client) else return :outside
  if @gangs.at(id).is_full() { :playing } else { :waiting }
}

// Runs the command, or else does nothing and says how long it has to wait for the line rate.
pub fn State.try_run(edit self, edit tx: Tx, client: ClientId, command: Command) -> Decision {
  if @seat_to_charge(client, command) is some((id, seat)) {
    decision = @allowances.at_to_edit(id)[seat].try_take(line_rate, Clock.monotonic())
    if decision is :wait(_) { return decision }
  }

  @run(edit tx, client, command)
  :allowed
}

// The seat that this command comes from or would take, if it's one that a gang may hear of.
fn State.seat_to_charge(self, client: ClientId, command: Command) -> (GangId, Seat)? {
  match command {
    :join(_, hideout) => @gathering.get(hideout).map(id => (id, @gangs.at(id).free_seat()))
    :resume(token) => @tokens.get(token).map(id => (id, @gangs.at(id).seat_for(token)))
    :start | :auto | :move(_) => @gang_of.get(client).map(id => (id, @gangs.at(id).seat_of(client)))
    :help | :help_deals | :quit => none
  }
}

fn State.run(edit self, edit tx: Tx, client: ClientId, command: Command) {
  claim before Gang.hand_over(_, asker, _, _) { command == :auto and asker == client }

  match command {
    :help => @post.send(edit tx, client, help.commands)
    :help_deals => @post.send(edit tx, client, help.deals)
    :quit => @post.hang_up(edit tx, client, "Goodbye.")
    :join(name, hideout) => @join(edit tx, client, name, hideout)
    :start => @start(edit tx, client)
    :auto => @hand_over(edit tx, client)
    :resume(token) => @resume(edit tx, client, token)
    :move(move) => @play(edit tx, client, move)
  }
}

fn State.join(edit self, edit tx: Tx, client: ClientId, name: Str, hideout: Str) {
  // A game's seed and a seat's token are random, and the token doesn't give the seed away.
  claim before Gang.join(_, joiner, seed, _) {
    (any Random.bytes(size) returned drawn { size == 8 and drawn.le64(0) == seed })
      and any Random.bytes(size) returned drawn {
        size == 16 and joiner.player == :person(codec.hex(drawn))
      }
  }

  @check_is_free(client)
  now = Clock.monotonic()
  if not @gathering.has(hideout) {
    @gangs.put(@next_gang, Gang.new(hideout, @pace, now))
    @allowances.put(@next_gang, [Bucket.full(line_rate, now); thief_count])
    @gathering.put(hideout, @next_gang)
    @next_gang += 1
  }

  id = @gathering.at(hideout)
  @gang_of.put(client, id)
  member = Member { name, player: :person(codec.hex(Random.bytes(16))), client }
  letters = @gangs.at_to_edit(id).join(member, seed: Random.bytes(8).load_le64(0), now: now)
  @follow_up(edit tx, id, letters)
  if @gangs.at(id).is_full() { @stop_gathering(id) }
}

fn State.start(edit self, edit tx: Tx, client: ClientId) {
  // The seed and the moods are drawn apart, so the computers' chance says nothing of the secrets.
  claim before Gang.start(_, seed, given_moods, _) {
    (any Random.bytes(size) returned drawn { size == 8 and drawn.le64(0) == seed })
      and any Random.bytes(size) returned drawn { size == 25 and given_moods == drawn }
  }

  id = @gang_id(client)
  moods = Random.bytes(mood_count)
  letters = @gangs.at_to_edit(id).start(Random.bytes(8).load_le64(0), moods, Clock.monotonic())
  @stop_gathering(id)
  @follow_up(edit tx, id, letters)
}

fn State.hand_over(edit self, edit tx: Tx, client: ClientId) {
  // As in `start`, the moods are a draw of their own.
  claim before Gang.hand_over(_, _, moods, _) {
    any Random.bytes(size) returned drawn { size == 25 and moods == drawn }
  }

  id = @gang_id(client)
  letters = @gangs.at_to_edit(id).hand_over(client, Random.bytes(mood_count), Clock.monotonic())
  @follow_up(edit tx, id, letters)
}

// Once a game has begun, its hideout is free again, and its seats can be resumed.
fn State.stop_gathering(edit self, id: GangId) {
  @gathering.remove(@gangs.at(id).hideout)
  for token in @gangs.at(id).tokens() { @tokens.put(token, id) }
}

// The seat's old connection may be dead without our knowing, so the new one takes over from it.
fn State.resume(edit self, edit tx: Tx, client: ClientId, token: Str) {
  @check_is_free(client)
  id = @tokens.get(token)
    else return @post.hang_up(edit tx, client, "Error: That token is wrong, or its game has ended.")
  if @gangs.at(id).holder_of(token) is some(previous) {
    @gang_of.remove(previous)
    @post.hang_up(edit tx, previous, "Your seat was resumed on another connection.")
  }

  @gang_of.put(client, id)
  letters = @gangs.at_to_edit(id).resume(client, token, Clock.monotonic())
  @follow_up(edit tx, id, letters)
}

fn State.check_is_free(self, client: ClientId) {
  if @gang_of.has(client) { fail Mistake { advice: "You're already in a gang." } }
}

fn State.gang_id(self, client: ClientId) -> GangId {
  @gang_of.get(client) else fail Mistake { advice: "Join a gang first: join NAME" }
}

fn State.play(edit self, edit tx: Tx, client: ClientId, move: Move) {
  id = @gang_id(client)
  letters = @gangs.at_to_edit(id).play(client, move, Clock.monotonic())

  // A thief who has quit, or fallen too far behind, is in their seat until their last line is sent.
  if move is :tell(name, _)
      and letters.any(letter => not @post.accepts(letter.client, letter.text)) {
    fail gang.out_of_earshot(name)
  }

  @follow_up(edit tx, id, letters)
}

// Forgets games that nobody came back to, and moves on each game whose time is up, until
// the server stops.
pub fn keep_time() {
  while tasks.sleep(1s) is :woke {
    shared_state.change(Shared, (state, _) => state.forget_deserted())
    now = Clock.monotonic()
    overdue =
      shared_state.read(Shared, state => state.gangs.keys_where((_, each) => each.is_overdue(now)))
    for id in overdue {
      tasks.isolated(
        () => shared_state.change(Shared, (state, tx) => state.time_out(edit tx, id))
      ) catch why {
        Log.line("game {id} couldn't move on: {why}")
      }
    }
  }
}

fn State.time_out(edit self, edit tx: Tx, id: GangId) {
  // The players may have moved on, or left, since the game was found to be overdue.
  now = Clock.monotonic()
  if @gangs.get(id)?.is_overdue(now) != true { return }
  letters = @gangs.at_to_edit(id).time_out(now)
  @follow_up(edit tx, id, letters)
}

// Every change to a gang ends here.
fn State.follow_up(edit self, edit tx: Tx, id: GangId, letters: [Letter]) {
  @post.deliver(edit tx, letters)
  @move_computers(edit tx, id)
  if @gangs.at(id).is_finished() { @disband(edit tx, id) } else { @track_desertion(id) }
}

fn State.move_computers(edit self, edit tx: Tx, id: GangId) {
  @post.deliver(edit tx, @gangs.at_to_edit(id).move_computers(Clock.monotonic()))
}

fn State.disband(edit self, edit tx: Tx, id: GangId) {
  for client in @gangs.at(id).clients() {
    @gang_of.remove(client)
    @post.send(edit tx, client, "To play again, type join NAME.")
  }

  @forget(id)
}

fn State.track_desertion(edit self, id: GangId) {
  if not @gangs.at(id).is_deserted() { return @deserted.remove(id) }
  @deserted.add(id, Clock.monotonic())
  @forget_deserted()
}

// Forgets the games that were left longest, until the rest are within the limits.
fn State.forget_deserted(edit self) {
  while @deserted.next_to_forget(Clock.monotonic()) is some(id) { @forget(id) }
}

fn State.forget(edit self, id: GangId) {
  forgotten = @gangs.at(id)
  for token in forgotten.tokens() { @tokens.remove(token) }
  if @gathering.get(forgotten.hideout) == id { @gathering.remove(forgotten.hideout) }
  @deserted.remove(id)
  @allowances.remove(id)
  @gangs.remove(id)
}
