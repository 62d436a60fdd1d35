import ./loot { Values, Vote }

const proposal = Split { owners: [1, 3, 3, 1, none, 0, 1] }

// What dan is told in the second round, once the opal has been lost.
fn dan(stage: game.Stage, awaited: List<Seat>, promised_vote: Vote? = none) -> Narrator {
  view = View {
    seat: 3,
    values: Values { points: [9, 7, 4, 30, 22, 16, 12] },
    author: 1,
    stage,
    awaited,
    lost: [:opal],
    at_stake: :pearl,
    deals: [],
    promised_vote,
  }

  Narrator { names: ["ann", "bob", "cat", "dan", "eve"], view, time_left: 64.5s }
}

test "a voter is shown the loot, the stake, the majority and every share" {
  expect dan(:voting(proposal), [1, 3]).status() == """
    == Round 2 of 5: bob's turn ==
    The loot, as only you value it: sapphire 30, pearl 16, topaz 12, diamond 9, ruby 7, emerald 4.
    Voting: bob, cat, dan, eve. It takes 3 to pass.
    If it fails, bob loses their vote, and the pearl is lost.
    bob proposes:
      ann: pearl
      bob: diamond, sapphire, topaz
      cat: nothing
      dan: ruby, emerald (worth 11 to you)
      eve: nothing
    Type vote yes, or vote no. [1:05 left]
    Waiting for bob, dan.
    """
}

test "a bound thief is told which vote they owe, until they've cast it" {
  vote = each(Vote.all)
  expect dan(:voting(proposal), [3], vote)
    .prompt()
    .contains("bound by a deal: type vote {vote.name}.")
  expect dan(:voting(proposal), [1], vote).prompt().contains("The others are voting.")
}

test "a thief is asked to act only when the game is waiting for them" {
  expect dan(:bargaining, [3]).prompt().starts_with("Bargain now")
  expect dan(:bargaining, [1]).prompt().starts_with("The others are still bargaining.")
  expect dan(:proposing, [1]).prompt().starts_with("bob is dividing the loot.")
}

test "news and objections name the right thieves and amounts" {
  narrator = dan(:bargaining, [3])
  expect narrator.tell(:readied(0)) == "ann is ready."
  expect narrator.tell(:voted(4)) == "eve has voted."
  expect narrator.object(:could_owe(3, 41)) == "That could make dan pay 41 coins, of 30."
  expect narrator.object(:will_have_no_vote(3, 4))
    == "dan proposes before eve, so has no vote on that proposal."
}
