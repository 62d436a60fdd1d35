const names: List<Text> = ["ann", "bob", "cat", "dan", "eve"]

fn cat() -> Speaker { Speaker { names, seat: 2 } }

test "each jewel goes to the last thief named" {
  text = each("me ruby opal, bob topaz", "i get ruby and opal,bob gets topaz")
  expect cat().split(text) == Split { owners: [none, 2, none, none, 2, none, 1] }
}

test "a jewel needs one owner, who is in the gang" {
  text = each("ruby me", "me ruby bob ruby", "me ruby ruby", "zed ruby", "me rubies")
  expect cat().split(text) fails Mistake { .. }
}
