// The players who share a hideout. A change returns the letters that tell them about it.
import ./command { Mistake, Move }
import ./post { ClientId, Letter }

const thief_count = 5

data Member { name: Text, client: ClientId }

pub type Gang { pub readonly hideout: Text, members: List<Member> = [] }

pub fn Gang.new(hideout: Str) -> Gang { Gang { hideout } }

pub fn Gang.is_full(self) -> Bool { @members.size == thief_count }

pub fn Gang.is_deserted(self) -> Bool { @members.is_empty() }

pub fn Gang.join(edit self, client: ClientId, name: Str) -> List<Letter> {
  if @names().has(name) {
    fail Mistake { advice: "That name is taken in this hideout." }
  }

  @members.push(Member { name, client })
  @to_all("{name} slips into the {@hideout}. {@roll_call()}")
}

pub fn Gang.leave(edit self, client: ClientId) -> List<Letter> {
  member = @members.remove(@place_of(client))
  @to_all("{member.name} leaves. {@roll_call()}")
}

pub fn Gang.play(edit self, client: ClientId, move: Move) -> List<Letter> {
  place = @place_of(client)
  name = @members[place].name
  match move {
    :say(message) => @to_all("{name} says: {message}")
    :tell(other, message) => {
      listener = @names().find(other) else fail Mistake { advice: "Nobody here has that name." }
      @to(listener, "{name} whispers: {message}") + @to(place, "You whisper to {other}: {message}")
    }
  }
}

fn Gang.names(self) -> List<Text> { @members.map(member => member.name) }

fn Gang.roll_call(self) -> Text {
  "Here: {@names().join(", ")} ({@members.size} of {thief_count})."
}

fn Gang.place_of(self, client: ClientId) -> Size {
  @members.find_where(member => member.client == client) else panic("the client is a member")
}

fn Gang.to(self, place: Size, text: Str) -> List<Letter> {
  [Letter { client: @members[place].client, text }]
}

fn Gang.to_all(self, text: Str) -> List<Letter> {
  @members.map(member => Letter { client: member.client, text })
}
