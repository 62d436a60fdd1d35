// People take random steps for whole games, and the computers have to keep to their rules.
import random
import ./deals { Deal, Pledge }
import ./den { Den, cheapest_first, five_people, pledge_by, worth_to }
import ./game { Step, View }
import ./gang { computer_names, mood_count }
import ./loot { Jewel, Outcome, Seat, Split, Values, seats }
import ./payment { random_payment }
import ./promise { Promise }

// Computers have the other seats.
fn random_den(edit rng: random.Rng, people: Size) -> Den {
  var order = computer_names[people..] + five_people.words().map(name => "{name}")[..people]
  var losses = copy Jewel.all[..]
  rng.shuffle(edit order)
  rng.shuffle(edit losses)
  Den(order.join(" "), rng.bytes(mood_count), loot.draw_values(edit rng), losses)
}

// What one of the people sees. They may have handed over.
fn Den.random_view(self, edit rng: random.Rng) -> View {
  people = @gang.clients()
  @view_from(people[rng.below(people.size)])
}

// Terms that a thief could give in this round. The jewels that they name mostly go to that thief.
fn random_pledge(edit rng: random.Rng, seat: Seat, view: View, most_coins: Int) -> Pledge {
  var pledge = Pledge {}
  left = cheapest_first(view)
  for _ in 0..rng.below(3) {
    author: Seat = if rng.chance(0.6) { view.author } else { rng.between(view.author, 4) }
    is_unless = rng.chance(0.2)
    var gifts = Split {}
    for jewel in rng.sample(left, rng.below(6)) {
      gifts.owners[Int(jewel)] = if rng.chance(0.9) { seat } else { seats[rng.below(5)] }
    }

    match rng.below(5) {
      0..=1 => pledge.payments.push(
        random_payment(
          edit rng,
          most_coins,
          [author],
          left,
          chance_certain: 0.5,
          chance_on_proposal: 0.5,
        )
      )
      2 => pledge.promises.push(Promise { author, vote: :no, gifts, is_unless })
      else => pledge.promises.push(Promise { author, vote: :yes, gifts, is_unless })
    }
  }

  pledge
}

// Something that a person might try, which is often refused.
fn random_step(edit rng: random.Rng, view: View) -> Step {
  other = seats[rng.below(5)]
  var split = Split {}
  for jewel in cheapest_first(view) { split.owners[Int(jewel)] = rng.between(other, 4) }
  if view.stage is :voting(_) {
    return :vote(if rng.chance(0.2) { :yes } else { :no })
  }

  match rng.below(20) {
    0..=1 => :ready
    2..=4 => :propose(split)
    5 => :sign(other, rng.between(1, 3))
    6 => :drop(other, rng.between(1, 3))
    else => :offer(
      other,
      random_pledge(edit rng, view.seat, view, 25),
      random_pledge(edit rng, other, view, 8),
    )
  }
}

// What a thief's jewels and these deals come to, with open offers counted as signed.
fn takings(seat: Seat, values: Values, deals: [Deal], outcome: Outcome) -> Int {
  outcome.split.share(seat).sum(jewel => values.of(jewel)) + deals.sum(deal => {
    to_maker = deal.offer.asked.cost(outcome) - deal.offer.given.cost(outcome)
    if deal.offer.maker == seat { to_maker } else { -to_maker }
  })
}

// Tries each of a computer's yeses on proposals that give one thief all that it doesn't name.
fn expect_no_cheap_yes(view: View, deal: Deal) {
  for promise in pledge_by(view.seat, deal).promises {
    if promise.vote == :no or promise.author == view.seat { continue }
    for owner in seats {
      var split = if promise.is_unless { Split {} } else { promise.gifts }
      for jewel in cheapest_first(view) { split.owners[Int(jewel)] = split.owner(jewel) else owner }
      gain = takings(view.seat, view.values, [deal], Outcome { author: promise.author, split })
      expect if promise.is_due(promise.author, split) {
        5 * gain >= worth_to(view, cheapest_first(view))
      }
    }
  }
}

// `inherited` has the deals that the seat's thief had signed when they handed over.
fn Den.expect_computer_behaves(self, seat: Seat, inherited: [Deal]) {
  view = @view_from(seat)
  expect not view.awaited.has(seat)
  expect inherited.all(deal => view.deals.has(deal))
  for deal in view.deals.filter(deal => not inherited.has(deal)) {
    expect deal.is_signed() or not @computers().has(deal.offer.taker)
    expect_no_cheap_yes(view, deal)
  }
}

fn Den.expect_no_early_deals_between_computers(self) {
  View { stage, author, .. } = @view_from(0)
  if stage is not :bargaining { return }
  for deal in @deals_between_computers() { expect deal.signed_in is some(round) and round < author }
}

fn Den.expect_fair_offers(self) {
  computers = @computers()
  for seat in seats.filter(seat => not computers.has(seat)) {
    for author, news in @unread[seat].split_text("\n== Round ").list()[1..] {
      expect computer_names.all(name => news.count("\n{name} offers: ") <= 3)
      last = computers.last() else panic("there's a computer")
      if author == seat and last > seat {
        expect news.cut_text("\n{@names()[last]} is ready.").0.contains(" offers: ")
      }
    }
  }
}

// `proposals` has each split that a person got to vote on.
fn Den.expect_sound_ballots(self, proposals: Map<Seat, Split>) {
  ending = @ending()
  for poll in ending.polls {
    for seat in @computers().filter(seat => seat >= poll.author) {
      if seat == poll.author {
        expect poll.ballots[seat] == :yes
        continue
      }

      split = proposals.get(poll.author) else continue
      own = ending.deals.filter(
        deal => deal.offer.involves(seat) and deal.signed_in is some(round) and round <= poll.author
      )
      is_bound = own.any(deal => pledge_by(seat, deal).calls_for(:yes, poll.author, split))
      gain = takings(seat, ending.values[seat], own, Outcome { author: poll.author, split })
        - takings(seat, ending.values[seat], own, Outcome {})
      expect if not is_bound and gain <= 0 { poll.ballots[seat] == :no }
    }
  }
}

fn play_at_random(edit rng: random.Rng) {
  people = rng.between(1, 4)
  var den = random_den(edit rng, people), proposals = Map<Seat, Split>()
  while not den.gang.is_finished() {
    for seat in den.computers() { den.expect_computer_behaves(seat, inherited: []) }
    den.expect_no_early_deals_between_computers()
    view = den.random_view(edit rng)
    if view.stage is :voting(split) { proposals[view.author] = split }
    if rng.chance(0.03) {
      den.time_out()
      continue
    }

    step = random_step(edit rng, view)
    if not den.try_step(view.seat, step) { continue }
    if step is :offer(taker, given, asked) and den.computers().has(taker) {
      is_signed = den.view_from(view.seat).deals.count(deal => deal.is_signed())
        > view.deals.count(deal => deal.is_signed())
      if asked == Pledge {} and given.promises.is_empty() and not given.payments.is_empty() {
        expect is_signed
      }

      if given == Pledge {} and asked.promises.is_empty() { expect not is_signed }
    }
  }

  den.expect_fair_offers()
  den.expect_sound_ballots(proposals)
}

test "whatever people do, computers keep to their rules, and nobody waits for them" (seed: Int) {
  var rng = random.new(seed)
  for _ in 0..10 { play_at_random(edit rng) }
}

// People deal at random, and hand over at any point, so computers inherit deals that they'd refuse.
fn hand_over_at_random(edit rng: random.Rng) {
  people = rng.between(1, 5)
  var den = random_den(edit rng, people)
  var inherited = Map.of(den.computers(), seat => (seat, List<Deal>()))
  while not den.gang.is_finished() {
    expect den.computers() == inherited.keys().sorted()
    for seat, signed in inherited { den.expect_computer_behaves(seat, signed) }
    view = den.random_view(edit rng)
    if inherited.has(view.seat) { continue }
    match rng.below(50) {
      0 => den.time_out()
      1 => {
        inherited[view.seat] = view.deals.filter(deal => deal.is_signed())
        den.all_send(den.names()[view.seat], "auto")
      }
      else => {
        step: Step = match view.deals.last() {
          some(deal) if not deal.is_signed() and rng.chance(0.3) =>
            :sign(deal.offer.maker, deal.number)
          else => random_step(edit rng, view)
        }

        _ = den.try_step(view.seat, step)
      }
    }
  }
}

test "whenever people hand over, their deals stand, and nobody waits for a computer" (seed: Int) {
  var rng = random.new(seed)
  for _ in 0..5 { hand_over_at_random(edit rng) }
}
