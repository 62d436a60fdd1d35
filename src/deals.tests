import ./payment { Coins, Condition }

fn pays(coins: Coins) -> Pledge { Pledge { payments: [Payment { coins }] } }

fn pays_if_ruby_goes_to(coins: Coins, seat: Seat) -> Pledge {
  condition = Condition { question: :owner(:ruby), answer: seat }
  Pledge { payments: [Payment { coins, condition }] }
}

fn votes(vote: Vote, author: Seat) -> Pledge { Pledge { promises: [Promise { author, vote }] } }

fn having_lost(lost: [Jewel]) -> Outlook { Outlook { lost, at_stake: :topaz } }

const first_round: Outlook = having_lost([])

fn Book.give(edit self, maker: Seat, taker: Seat, given: Pledge, lost: [Jewel] = []) -> Int {
  @offer(Offer { maker, taker, given, asked: Pledge {} }, having_lost(lost)).number
}

fn Book.ask(edit self, maker: Seat, taker: Seat, asked: Pledge) -> Int {
  @offer(Offer { maker, taker, given: Pledge {}, asked }, first_round).number
}

test "an open offer holds its maker's coins until it's dropped" {
  var book = Book.new()
  _ = book.give(0, 1, pays(20))
  expect book.give(0, 2, pays(11)) fails :could_owe(0, 31)
  _ = book.give(0, 2, pays(10))
  dropper: Seat = each(0, 1)
  _ = book.drop(dropper, 1 - dropper, 1)
  _ = book.give(0, 3, pays(20))
}

test "the same coins can back two payments that can't both fall due" {
  var book = Book.new()
  _ = book.give(0, 1, pays_if_ruby_goes_to(30, 1))
  _ = book.give(0, 2, pays_if_ruby_goes_to(30, 2))
  expect book.give(0, 3, pays_if_ruby_goes_to(1, 2)) fails :could_owe(0, 31)
  _ = book.give(0, 3, pays(30), lost: [:ruby])
}

test "coins that a thief is promised can't be spent" {
  var book = Book.new()
  _ = book.give(0, 1, pays(20))
  _ = book.sign(1, 0, 1, 0, first_round)
  _ = book.give(1, 2, pays(30))
  expect book.give(1, 2, pays(1)) fails :could_owe(1, 31)
}

test "a vote that's already sold is refused to its seller, and not to the second buyer" {
  var book = Book.new()
  _ = book.ask(0, 3, votes(:yes, 0))
  _ = book.sign(3, 0, 1, 0, first_round)
  _ = book.ask(1, 3, votes(:no, 0))
  expect book.sign(3, 1, 1, 0, first_round) fails :could_vote_both_ways(3, 0)
  expect book.give(3, 2, votes(:no, 0)) fails :could_vote_both_ways(3, 0)

  // Selling the same vote twice is allowed.
  _ = book.ask(2, 3, votes(:yes, 0))
  _ = book.sign(3, 2, 1, 0, first_round)
}

test "an offer that nobody could keep is refused at once" {
  var book = Book.new()
  both = Pledge { promises: votes(:yes, 0).promises + votes(:no, 0).promises }
  expect book.ask(0, 1, both) fails :could_vote_both_ways(1, 0)
  expect book.ask(0, 1, Pledge {
    payments: pays(20).payments + pays(20).payments,
  }) fails :could_owe(1, 40)

  expect book.give(0, 0, pays(1)) fails :with_yourself
}

test "a term can't be about what's already settled" {
  var book = Book.new()
  expect book.give(1, 2, votes(:yes, 2)) fails :will_have_no_vote(1, 2)
  expect book.give(1, 2, votes(:yes, 0), lost: [:ruby]) fails :already_rejected(0)
  expect book.give(1, 2, pays_if_ruby_goes_to(1, 1), lost: [:ruby]) fails :jewel_is_lost(:ruby)
}

test "only the taker can sign, and nobody can drop a signed deal" {
  var book = Book.new()
  _ = book.give(0, 1, pays(5))
  expect book.sign(0, 1, 1, 0, first_round) fails :no_such_offer
  expect book.sign(2, 0, 1, 0, first_round) fails :no_such_offer
  expect book.drop(2, 0, 1) fails :no_such_offer
  _ = book.sign(1, 0, 1, 0, first_round)
  expect book.sign(1, 0, 1, 0, first_round) fails :no_such_offer
  expect book.drop(0, 1, 1) fails :no_such_offer
}

test "each pair counts its own deals, and never uses a number again" {
  var book = Book.new()
  expect book.give(0, 1, pays(1)) == 1
  expect book.give(0, 2, pays(1)) == 1
  _ = book.drop(0, 1, 1)
  expect book.give(1, 0, pays(1)) == 2
}

test "one thief can't use up another's room for deals" {
  var book = Book.new()
  for _ in 0..40 { _ = book.ask(0, 1, pays(1)) }
  expect book.ask(0, 2, pays(1)) fails :too_many_deals
  _ = book.ask(1, 0, pays(1))
}
