// Reads the parts of commands that name thieves and jewels, which depend on who is speaking.
import ./command { Mistake }
import ./deals { Offer, Pledge }
import ./loot { Jewel, Seat, Split, Vote }
import ./payment { Coins, Condition, Payment, Question, purse }
import ./promise { Promise }

const max_terms = 8

// The gang's names by seat, and who is meant by "me" and by "you".
pub data Speaker { names: List<Text>, seat: Seat, addressee: Seat? = none }

fn Speaker.thief(self, word: Str) -> Seat? {
  if word is "i" | "me" | "my" | "mine" { return @seat }
  if word is "you" | "your" | "yours" { return @addressee }
  Seat.of(try @names.find_where(name => name == word.trim_suffix("'s")))
}

pub fn Speaker.known_thief(self, word: Str) -> Seat {
  @thief(word) else fail Mistake { advice: "\"{word}\" isn't in the gang." }
}

// Reads a list such as "me ruby opal, bob pearl", in which each jewel goes to the last thief named.
pub fn Speaker.split(self, text: Str) -> Split fails Mistake {
  var split = Split {}, owner: Seat? = none, is_empty_handed = false
  spaced = text.replace(",", " ")
  for word in spaced.words() {
    if word is "get" | "gets" | "and" { continue }
    if @thief(word) is some(seat) {
      if is_empty_handed { fail no_jewel_named() }
      owner = seat
      is_empty_handed = true
      continue
    }

    jewel = Jewel.from_name(word)
      else fail Mistake { advice: "\"{word}\" isn't a thief or a jewel." }
    if owner is none {
      fail Mistake { advice: "Name a thief first, and then their jewels." }
    }

    if split.owner(jewel) is not none {
      fail Mistake { advice: "The {jewel.name} can only be given once." }
    }

    split.owners[Int(jewel)] = owner
    is_empty_handed = false
  }

  if is_empty_handed { fail no_jewel_named() }
  split
}

fn no_jewel_named() -> Mistake {
  Mistake { advice: "Follow each name with that thief's jewels. A jewel can't be shared." }
}

// Reads terms such as "i pay 5 if i get ruby, you vote yes on mine".
pub fn Speaker.offer(self, text: Str) -> Offer fails Mistake {
  // Nobody can make an offer in another's name.
  claim if succeeds { result.maker == @seat and result.taker == @addressee }

  taker = @addressee else panic("an offer is addressed to someone")
  var offer = Offer { maker: @seat, taker, given: Pledge {}, asked: Pledge {} }
  separated = text.trim_suffix(".").replace(";", ",")
  if separated.count(",") >= max_terms {
    fail Mistake { advice: "A deal can have at most {max_terms} terms." }
  }

  for term in separated.split(',') {
    words = term.words().filter(word => word is not "proposal" | "coin" | "coins")
    [subject, verb, ..] = words else fail bad_term()
    signer = @known_thief(subject)
    if not offer.involves(signer) {
      fail Mistake { advice: "A deal can only bind its two signers." }
    }

    other = if signer == @seat { taker } else { @seat }
    edit pledge = if signer == @seat { offer.given } else { offer.asked }
    match verb {
      "pay" | "pays" => pledge.payments.push(@payment(words[2..], other))
      "vote" | "votes" => pledge.promises.push(@promise(words[2..]))
      else => fail bad_term()
    }
  }

  offer
}

fn bad_term() -> Mistake {
  Mistake { advice: "A term is a payment or a vote, and commas go between terms. See help deals." }
}

// Reads "5", "you 5", "5 if bob gets ruby" or "5 unless bob's passes".
fn Speaker.payment(self, words: [Str], payee: Seat) -> Payment {
  rest = if words.first() is some(word) and @thief(word) == payee { words[1..] } else { words }
  amount = rest.first() else fail bad_term()
  coins = parse_coins(amount)
    else fail Mistake { advice: "A payment is 1 to {purse} coins, to the other signer." }
  if rest.size == 1 { return Payment { coins } }

  question: Question = match rest[2..] {
    [_, "get" | "gets", jewel] => :owner(parse_jewel(jewel))
    [_, "pass" | "passes"] => :author
    else => fail Mistake {
      advice: "A payment takes one condition: NAME gets JEWEL, or NAME's passes.",
    }
  }

  condition = Condition {
    question,
    answer: @known_thief(rest[2]),
    is_unless: parse_is_unless(rest[1]),
  }

  Payment { coins, condition }
}

// Reads "yes on bob's", or "no on bob's unless i get ruby and opal".
fn Speaker.promise(self, words: [Str]) -> Promise {
  [choice, "on", name, ..] = words
    else fail Mistake { advice: "Promise a vote like this: i vote yes on NAME's" }
  vote = Vote.from_name(choice) else fail Mistake { advice: "A vote is yes or no." }
  author = @known_thief(name)
  if words.size == 3 { return Promise { author, vote } }

  is_unless = parse_is_unless(words[3])
  gifts = @split(words[4..].join(" "))
  if gifts == Split {} {
    fail Mistake { advice: "A vote's condition says who gets which jewels." }
  }

  Promise { author, vote, gifts, is_unless }
}

fn parse_coins(word: Str) -> Coins? { Coins.of(try word.to_int()) }

fn parse_jewel(word: Str) -> Jewel {
  Jewel.from_name(word) else fail Mistake { advice: "\"{word}\" isn't a jewel." }
}

fn parse_is_unless(word: Str) -> Bool {
  if word is not "if" | "unless" { fail bad_term() }
  word == "unless"
}
