// Reads the parts of commands that name thieves and jewels, which depend on who is speaking.
import ./command { Mistake }
import ./loot { Jewel, Seat, Split }

// The gang's names by seat, and who is meant by "me".
pub data Speaker { names: List<Text>, seat: Seat }

fn Speaker.thief(self, word: Str) -> Seat? {
  if word is "i" | "me" { return @seat }
  Seat.of(try @names.find_where(name => name == word))
}

// Reads a list such as "me ruby opal, bob pearl", in which each jewel goes to the last thief named.
pub fn Speaker.split(self, text: Str) -> Split fails Mistake {
  var split = Split {}, owner: Seat? = none
  spaced = text.replace(",", " ")
  for word in spaced.words() {
    if word is "get" | "gets" | "and" { continue }
    if @thief(word) is some(seat) {
      owner = seat
      continue
    }

    jewel = Jewel.from_name(word)
      else fail Mistake { advice: "\"{word}\" isn't a thief or a jewel." }
    if owner is none {
      fail Mistake { advice: "Name a thief first, and then their jewels." }
    }

    if split.owner(jewel) is not none {
      fail Mistake { advice: "The {jewel.name} can only be given once." }
    }

    split.owners[Int(jewel)] = owner
  }

  split
}
