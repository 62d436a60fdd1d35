// Who plays each seat of a gang, and the two ways that a computer gets one: `start` and `auto`.
part of gang

// A token is the secret that lets a person back into their seat.
pub type Player =
  | person(token: Text)
  | handed_over(token: Text)  // A computer plays for a person, who can still watch and talk.
  | computer                  // It filled an empty seat.

// `client` is none for a `:computer`, and for a person whose connection ended during the game.
pub data Member { name: Text, player: Player, client: ClientId? }

fn Member.token(self) -> Str? {
  match @player {
    :person(token) | :handed_over(token) => token
    :computer => none
  }
}

fn Member.is_played_by_computer(self) -> Bool { @player is not :person(_) }

fn Gang.computers(self) -> List<Seat> {
  seats.filter(seat => @members[seat].is_played_by_computer())
}

fn Gang.check_can_act(self, seat: Seat) {
  if @game is none { fail not_begun() }
  if @members[seat].is_played_by_computer() {
    fail Mistake { advice: "A computer is playing your seat." }
  }
}

pub const computer_names: List<Text> = ["crow", "jay", "magpie", "raven", "rook"]

// Fills the empty seats with computers, and begins the game.
pub fn Gang.start(edit self, seed: u64, moods: [Mood], now: MonotonicTime) -> List<Letter> {
  if @is_full() { fail Mistake { advice: "The game has already begun." } }
  var letters = List<Letter>()
  free_names = computer_names.filter(name => not @names().has(name))
  for name in free_names[..thief_count - @members.size] {
    @members.push(Member { name, player: :computer, client: none })
    letters.append(@announce("{name} (computer)"))
  }

  @moods = moods
  letters + @begin(seed, now)
}

// Has a computer play the client's seat from now on. `moods` are used if it's the game's first.
pub fn Gang.hand_over(
  edit self,
  client: ClientId,
  moods: [Mood],
  now: MonotonicTime,
) -> List<Letter> {
  seat = @seat_of(client)
  @check_can_act(seat)
  :person(token) = @members[seat].player else panic("only a person can act")
  @members[seat].player = :handed_over(token)
  if @moods.is_empty() { @moods = moods }
  letters = @to_all("{@members[seat].name} hands their seat to a computer.")
  letters + @drop_offers(seat, now)
}

fn Gang.drop_offers(edit self, seat: Seat, now: MonotonicTime) -> List<Letter> {
  claim @members == old @members and @has_clock_of(old self)

  var letters = List<Letter>()
  for deal in @computer_in(seat).view.deals.filter(deal => not deal.is_signed()) {
    invariant @has_clock_of(old self)

    letters.append(@try_step(seat, :drop(deal.offer.partner_of(seat), deal.number), now))
  }

  letters
}
