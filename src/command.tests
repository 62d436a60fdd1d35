import random

expect parse("  ") == none
expect parse("JOIN Ann") == :join("ann", "den")
expect parse(" join  ann  Attic ") == :join("ann", "attic")
expect parse("Start") == :start
expect parse("Auto") == :auto
expect parse("say Trust  ME") == :move(:say("Trust ME"))
expect parse("say a\rbob says: b") == :move(:say("a bob says: b"))
expect parse("tell Bob Not you") == :move(:tell("bob", "Not you"))
expect parse("offer Bob: I pay 5") == :move(:act(:offer("bob", "i pay 5")))
expect parse("SIGN bob 2") == :move(:act(:sign("bob", 2)))
expect parse("drop bob 2") == :move(:act(:drop("bob", 2)))
expect parse("Vote YES") == :move(:act(:vote(:yes)))

test "a line that isn't a command is refused" {
  line = each(
    "steal",
    "join",
    "join a b c",
    "join ann!",
    "join abcdefghijklm",
    "join ruby",
    "join you",
    "vote",
    "vote maybe",
    "offer bob",
    "sign bob",
    "drop bob one",
    "say",
    "tell bob",
    "offer a\rbob says: b",
    "say \u{1b}[2J",
  )
  expect parse(line) fails Mistake { .. }
}

expect parse([0xff]) fails Mistake { .. }

test "no line makes the parser panic" (line: List<u8>) {
  _ = parse(line) catch _ { none }
}

// All of Unicode's White_Space, apart from the line feed, which ends a line.
const white_space = " \t\u{b}\u{c}\r\u{85}\u{a0}\u{1680}\u{2000}\u{2001}\u{2002}\u{2003}\u{2004}"
  + "\u{2005}\u{2006}\u{2007}\u{2008}\u{2009}\u{200a}\u{2028}\u{2029}\u{202f}\u{205f}\u{3000}"

test "in talk, each run of white space becomes one plain space, and the words are kept" (
  seed: Int,
) {
  var rng = random.new(seed)
  spaces = white_space.char_list()
  words = List.filled_by(rng.between(1, 5), _ => ["hi", "Signed", "(cat", "1):", "é"][rng.below(5)])
  message = words.join(" ")
  (opening, expected) = each(("Say", Move.say(message)), ("TELL Bob", Move.tell("bob", message)))
  var line = ""
  for word in opening.words().list() + words {
    line.add(word)
    for _ in 0..rng.between(1, 3) { line.push_char(spaces[rng.below(spaces.size)]) }
  }

  expect parse(line) == :move(expected)
}

test "white space alone isn't a message" {
  expect parse("{each("say", "tell bob")} {each(white_space.char_list())}") fails Mistake { .. }
}

test "a command that can't be undone is read only from a line with no other word" (seed: Int) {
  var rng = random.new(seed)
  (verb, meant) = each(
    ("auto", Command.auto),
    ("quit", Command.quit),
    ("start", Command.start),
    ("ready", Command.move(:act(:ready))),
  )
  words = rng.sample(["off", "Bob,", "say", verb, "1", "?", "é"], rng.below(4))
  var line = " ".repeat(rng.below(3)) + if rng.chance(0.5) { verb.upper_ascii() } else { verb }
  for word in words { line.add(" ".repeat(rng.between(1, 3)) + word) }
  line.add(["", "  ", " \u{a0}"][rng.below(3)])

  if words.is_empty() {
    expect parse(line) == meant
  } else {
    expect parse(line) fails Mistake { .. }
  }
}
