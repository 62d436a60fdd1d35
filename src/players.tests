// These tests hand seats over to computers with `auto`.
import tasks
import ./den { Den, any_moods, everything, five_people }

const seat_is_taken = "Error: A computer is playing your seat.\n"

// Types `auto`, and returns what that sends to each seat.
fn Den.hand_over(edit self, name: Str) -> List<Text> {
  @skip_news()
  own = @send(name, "auto")
  @names().map(each => if each == name { own } else { @receive(each) })
}

test "auto drops just its thief's open offers, and the computer answers new ones" {
  var den = Den(five_people)
  den.all_send("cat eve", "offer bob i pay 3")
  den.all_send("bob", "sign eve 1")
  den.all_send("bob cat", "offer dan i pay 2")
  [ann, bob, cat, dan, eve] = den.hand_over("bob") else panic("there are five")
  expect bob.contains("computer.\nDropped by bob (cat 1).\nDropped by bob (dan 1).\n")
  expect [cat, dan].all(heard => heard.contains("computer.\nDropped by bob (bob 1).\n"))
  expect [ann, bob, cat, dan, eve].map(heard => heard.count("Dropped")) == [0, 2, 1, 1, 0]

  expect den.offer("cat", "bob", "i pay 1")
  expect den.receive("bob").ends_with("\nSigned (cat 2): cat pays 1.\n")
  listed = den.send("bob", "deals")
  expect listed.starts_with("Signed (eve 1): eve pays 3.\n")
  expect listed.ends_with("\nSigned (cat 2): cat pays 1.\n")
  expect den.send("dan", "sign cat 1") == "Signed (cat 1): cat pays 2.\n"
}

test "auto leaves the clock and the moods alone, and its seat is listed in turn order" {
  var den = Den("jay ann crow bob cat", [7; mood_count])
  _ = tasks.sleep(1m)
  _ = den.hand_over("ann")
  expect den.send("ann", "look")
    .ends_with("[2:00 left]\nComputers: jay, ann, crow.\nWaiting for bob, cat.\n")
  expect den.gang.moods.all(mood => mood == 7)
}

test "a thief who has handed over can't act in any phase" {
  var den = Den(five_people)
  _ = den.hand_over("bob")
  lines = [
    "offer zed i pay 1", "sign ann 1", "drop ann 1", "ready", "propose me ruby", "vote no", "auto",
  ]
  while not den.gang.is_finished() {
    den.skip_news()
    before = copy den
    for line in lines { expect den.send("bob", line) == seat_is_taken }
    expect den == before
    den.time_out()
  }
}

test "a computer that takes over from the last to bargain ends the bargaining" {
  var den = Den(five_people)
  den.all_send("ann cat dan eve", "ready")
  for heard in den.hand_over("bob") {
    expect heard.starts_with("bob hands their seat to a computer.\n")
    expect heard.contains("\nbob is ready.\nThe bargaining is over.")
  }

  expect den.send("cat", "look").ends_with("\nComputers: bob.\nWaiting for ann.\n")
}

test "a computer that takes over from the author proposes and votes at once" {
  var den = Den(five_people)
  den.all_send(five_people, "ready")
  for heard in den.hand_over("ann") {
    expect heard.contains("\nann proposes:\n") and heard.ends_with("\nann has voted.\n")
  }

  expect den.view("ann").stage is :voting(split) and split.is_complete([])
  expect den.view("ann").awaited == [1, 2, 3, 4]
}

test "a computer that takes over in a vote casts it, unless its thief has voted or promised" {
  var den = Den(five_people)
  earlier = each("nothing", "voted", "promised")
  den.all_send("ann", "offer bob you vote yes on mine")
  if earlier == "promised" { den.all_send("bob", "sign ann 1") }
  den.all_send(five_people, "ready")
  den.all_send("ann", "propose me {everything}")
  den.all_send("ann cat", "vote yes")
  den.all_send("dan", "vote no")
  if earlier == "voted" {
    den.all_send("bob", "vote yes")
    expect den.hand_over("bob").all(heard => heard == "bob hands their seat to a computer.\n")
    expect den.send("eve", "vote no").contains("For: ann, bob and cat.")
    return
  }

  den.all_send("eve", "vote no")
  verdict = if earlier == "promised" { "passes, 3 for and 2" } else { "fails, 2 for and 3" }
  for heard in den.hand_over("bob") {
    expect heard.contains("computer.\nbob has voted.\nann's proposal {verdict} against.")
  }
}

test "once computers play every seat, they finish the game at once" {
  var den = Den(each("ann crow jay magpie raven", "crow jay magpie raven ann"), any_moods())
  for _ in 0..each(0..5) {
    if den.view("ann").stage is not :voting(_) { den.time_out() }
  }

  expect den.send("ann", "auto").count("== The reckoning ==") == 1
}

test "computers who inherit noes on every proposal play all five rounds at once" {
  var den = Den(five_people)
  names = den.names()
  for seat, name in names {
    partner = names[(seat + 1) % 5]
    noes = names[..seat + 1].map(author => "i vote no on {author}'s")
    den.all_send(name, "offer {partner} {noes.join(", ")}")
    den.all_send(partner, "sign {name} 1")
  }

  den.all_send("ann bob cat dan", "auto")
  heard = den.send("eve", "auto")
  expect heard.count("'s proposal fails, 0 for") == 5 and heard.contains("== The reckoning ==")
}

test "a computer plans around a no that its thief promised on their own proposal" {
  var den = Den(five_people)
  (condition, backers) = each(
    ("unless you get topaz", "ann, bob and cat"),
    ("if i get diamond topaz", "ann, bob and cat"),
    ("if bob gets opal", "bob, cat and eve"),
    ("", "bob, cat and eve"),
  )
  den.all_send("ann", "offer bob you vote yes on mine if you get opal")
  den.all_send("ann", "offer cat you vote yes on mine if you get pearl")
  den.all_send("ann", "offer dan i vote no on mine {condition}")
  den.all_send("bob cat dan", "sign ann 1")
  den.all_send(five_people, "ready")
  den.all_send("ann", "auto")

  // eve has promised nothing, and backs it if she gets anything.
  has_share = not den.receive("eve").contains("eve: nothing")
  den.all_send("eve", if has_share { "vote yes" } else { "vote no" })
  den.time_out()
  expect den.receive("ann").contains("ann's proposal. For: {backers}.")
}
