// Turns a line that a player typed into a command. Capitals don't matter, except in messages.
import unicode
import ./loot { Vote }

const max_name_size = 12
const default_hideout = "den"

// Thieves are named in the middle of commands and news, where these words would be mistaken.
const reserved_words: List<Text> = [
  "i", "me", "mine", "my", "you", "yours", "your", "and", "if", "unless", "on", "get", "gets",
  "proposal", "coin", "coins", "diamond", "ruby", "emerald", "sapphire", "opal", "pearl", "topaz",
  "error", "nobody", "nothing", "the",
]

// What's wrong with a line, in words for whoever typed it.
pub data Mistake { advice: Text }

Mistake is Shown {
  fn text(self) -> Text { @advice }
}

pub type Command =
  | help
  | help_deals
  | quit
  | join(name: Text, hideout: Text)
  | start
  | auto
  | resume(token: Text)
  | move(Move)

// A command that only a member of a gang can give.
pub type Move = say(Text) | tell(name: Text, message: Text) | look | list_deals | act(Action)

// A move that changes the game. Text that names thieves is left for a `phrase.Speaker` to read.
pub type Action =
  | offer(name: Text, terms: Text)
  | sign(name: Text, number: Int)
  | drop(name: Text, number: Int)
  | ready
  | propose(Text)
  | vote(Vote)

// Returns none for a blank line.
pub fn parse(line: [u8]) -> Command? fails Mistake {
  typed = line.utf8() else fail Mistake { advice: "Send text in UTF-8." }
  text = unpad_talk(typed)

  // With a control character, such as ESC, a message could pass for someone else's.
  if text.chars.any(char => char.is_unsafe_to_print()) {
    fail Mistake { advice: "A line can't have control characters." }
  }

  if text.is_blank() { return none }
  (first, rest) = split_first_word(text)
  verb = first.lower_ascii()

  // These can't be undone, so talk that begins with one mustn't be taken for it.
  if verb is "auto" | "quit" | "start" | "ready" and not unicode.words(rest).is_empty() {
    fail Mistake { advice: "{verb} takes no other words. To talk, begin with say." }
  }

  lowered = rest.lower_ascii()
  words = lowered.words().list()
  match verb {
    "help" => if lowered is "deals" | "offer" { :help_deals } else { :help }
    "quit" => :quit
    "join" => parse_join(words)
    "start" => :start
    "auto" => :auto
    "resume" => if words is [token] { :resume(token) } else { fail usage("resume TOKEN") }
    "say" => :move(parse_say(rest))
    "tell" => :move(parse_tell(rest))
    "look" => :move(:look)
    "deals" => :move(:list_deals)
    "offer" => :move(:act(parse_offer(lowered)))
    "sign" | "drop" => :move(:act(parse_answer(verb, words)))
    "ready" => :move(:act(:ready))
    "propose" => :move(:act(:propose(lowered)))
    "vote" => :move(:act(:vote(Vote.from_name(lowered) else fail usage("vote yes, or vote no"))))
    else => fail Mistake { advice: "That isn't a command. Type help to see them." }
  }
}

// Padding could push part of a message to where a terminal wraps, to pass for the server's words.
fn unpad_talk(line: Str) -> Text {
  words = unicode.words(line)
  is_talk = words.first() is some(verb) and verb.lower_ascii() is "say" | "tell"
  if is_talk { words.join(" ") } else { line }
}

fn split_first_word(text: Str) -> (Str, Str) {
  (first, rest) = text.trim().cut(' ')
  (first, (rest else "").trim())
}

fn usage(form: Str) -> Mistake { Mistake { advice: "Type it like this: {form}" } }

fn parse_join(words: [Str]) -> Command {
  match words {
    [name] => :join(parse_thief_name(name), default_hideout)
    [name, hideout] => :join(parse_thief_name(name), parse_name(hideout))
    else => fail usage("join NAME, or join NAME HIDEOUT")
  }
}

fn parse_name(word: Str) -> Text {
  if word.size > max_name_size or not word.bytes.all(byte => byte is 'a'..='z') {
    fail Mistake { advice: "A name is 1 to {max_name_size} letters, from a to z." }
  }

  word
}

fn parse_thief_name(word: Str) -> Text {
  name = parse_name(word)
  if reserved_words.has(name) {
    fail Mistake { advice: "The game uses that word. Choose another name." }
  }

  name
}

fn parse_say(message: Str) -> Move {
  if message.is_empty() { fail usage("say MESSAGE") }
  :say(message)
}

fn parse_tell(text: Str) -> Move {
  (name, message) = split_first_word(text)
  if message.is_empty() { fail usage("tell NAME MESSAGE") }
  :tell(name.lower_ascii(), message)
}

fn parse_offer(text: Str) -> Action {
  (name, terms) = split_first_word(text)
  if terms.is_empty() { fail usage("offer NAME TERM, TERM, ... See help deals.") }
  :offer(name.trim_suffix(":"), terms)
}

// The number is required, or an offer could be swapped for another just before it's signed.
fn parse_answer(verb: Str, words: [Str]) -> Action {
  [name, digits] = words else fail usage("{verb} NAME NUMBER")
  number = digits.to_int() else fail usage("{verb} NAME NUMBER")
  if verb == "sign" { :sign(name, number) } else { :drop(name, number) }
}
