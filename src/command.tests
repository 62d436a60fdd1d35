expect parse("  ") == none
expect parse("JOIN Ann") == :join("ann", "den")
expect parse(" join  ann  Attic ") == :join("ann", "attic")
expect parse("say Trust  ME") == :move(:say("Trust  ME"))
expect parse("tell Bob Not you") == :move(:tell("bob", "Not you"))
expect parse("offer Bob: I pay 5") == :move(:act(:offer("bob", "i pay 5")))
expect parse("SIGN bob 2") == :move(:act(:sign("bob", 2)))
expect parse("drop bob 2") == :move(:act(:drop("bob", 2)))
expect parse("Vote YES") == :move(:act(:vote(:yes)))

test "a line that isn't a command is refused" {
  line = each(
    "steal",
    "join",
    "join a b c",
    "join ann!",
    "join abcdefghijklm",
    "join ruby",
    "join you",
    "vote",
    "vote maybe",
    "offer bob",
    "sign bob",
    "drop bob one",
    "say",
    "tell bob",
    "say a\rbob says: b",
    "say \u{1b}[2J",
  )
  expect parse(line) fails Mistake { .. }
}

expect parse([0xff]) fails Mistake { .. }

test "no line makes the parser panic" (line: List<u8>) {
  _ = parse(line) catch _ { none }
}
