// Measures how good a game the computers give a lone player, for the table in README.md.
import random
import ./deals { Deal, Pledge }
import ./den { Den, cheapest_first, worth_to }
import ./game { Step, View }
import ./gang { Member, empty_gang, mood_count }
import ./loot { Jewel, Outcome, Seat, Split }
import ./promise { Promise }
import ./reckoning { Ending }

// The plain player offers each author a yes for their own two dearest jewels, and as the author
// signs the cheapest offers that make a majority. The other two make no deals. As the author, the
// miser keeps everything, and the sharer gives two jewels to each voter who is needed.
type Style = plain | miser | sharer

fn jewels_asked(sale: Deal) -> List<Jewel> {
  sale.offer.given.promises[0].gifts.share(sale.offer.maker)
}

// It's empty if no offers that go together make a majority.
fn cheapest_majority(view: View) -> List<Deal> {
  open = view.deals.filter(deal => not deal.is_signed())
  var choices: List<List<Deal>> = [[]]
  for _ in 0..(5 - view.author) / 2 {
    choices = choices.flat_map(chosen => {
      taken = chosen.flat_map(jewels_asked)
      open
        .filter(deal => not jewels_asked(deal).any(jewel => taken.has(jewel)))
        .map(deal => chosen + [deal])
    })
  }

  passed = Outcome { author: view.seat }
  choices.min_by(
    chosen => chosen.sum(deal => worth_to(view, jewels_asked(deal)) + deal.offer.asked.cost(passed))
  ) else []
}

fn split_of(style: Style, view: View) -> Split {
  var split = Split {}
  for at, jewel in cheapest_first(view) {
    is_shared = style == :sharer and at / 2 < (5 - view.author) / 2
    split.owners[Int(jewel)] = if is_shared { 4 - at / 2 } else { view.seat }
  }

  for deal in view.deals.filter(deal => deal.signed_in == view.author) {
    for jewel in jewels_asked(deal) { split.owners[Int(jewel)] = deal.offer.maker }
  }

  split
}

fn steps_of(style: Style, view: View) -> List<Step> {
  match view.stage {
    :bargaining if style != :plain => [:ready]
    :bargaining if view.seat == view.author =>
      cheapest_majority(view).map(deal => Step.sign(deal.offer.maker, deal.number)) + [:ready]
    :bargaining if view.seat > view.author => {
      var gifts = Split {}
      for jewel in cheapest_first(view).last_items(2) { gifts.owners[Int(jewel)] = view.seat }
      yes = Pledge { promises: [Promise { author: view.author, vote: :yes, gifts }] }
      [:offer(view.author, yes, Pledge {}), :ready]
    }
    :bargaining | :over => [:ready]
    :proposing => [:propose(split_of(style, view))]
    :voting(split) => {
      wanted = worth_to(view, cheapest_first(view).last_items(2))
      is_content = view.seat == view.author or worth_to(view, split.share(view.seat)) >= wanted
      [:vote(view.promised_vote else if is_content { :yes } else { :no })]
    }
  }
}

// Plays a whole game alone, as ann. Returns her seat too.
fn play_alone(edit rng: random.Rng, style: Style) -> (Seat, Ending) {
  now = Clock.monotonic()
  var den = Den { gang: empty_gang() }
  _ = den.gang.join(Member { name: "ann", player: :person("ann"), client: none }, 0, now)
  letters = den.gang.start(rng.next(), rng.bytes(mood_count), now)
  den.follow_up(letters)
  seat = den.seat("ann")
  while den.view("ann").stage is not :over {
    for step in steps_of(style, den.view("ann")) { expect den.try_step(seat, step) }
  }

  (seat, den.ending())
}

// Each is a percentage of the games.
type Figures { won: F64 = 0.0, won_by_seat: [F64; 5] = [0.0; 5], past_round_1: F64 = 0.0 }

fn measure(style: Style) -> Figures {
  var rng = random.new(1), figures = Figures {}
  for _ in 0..1000 {
    (seat, ending) = play_alone(edit rng, style)
    if ending.outcome.author != 0 { figures.past_round_1 += 0.1 }
    winners = ending.winners()
    for winner in winners {
      figures.won_by_seat[winner] += 0.1 / F64(winners.size)
      if winner == seat { figures.won += 0.1 / F64(winners.size) }
    }
  }

  figures
}

fn Figures.line(self) -> Text {
  ([@won] + @won_by_seat[..] + [@past_round_1]).map(figure => figure.to_fixed(1)).join(" | ")
}

test "over 1,000 games, the computers give a plain player a good game" {
  [plain, miser, sharer] = Style.all.map(measure) else panic("there are three")
  expect 15.0 <= plain.won <= 35.0 and plain.won > max(miser.won, sharer.won)
  expect plain.won_by_seat.all(won => won <= 40.0)
  expect plain.past_round_1 >= 25.0

  // README.md has these rows, so change it too.
  expect [plain.line(), miser.line(), sharer.line()] == [
    "24.3 | 25.2 | 18.8 | 25.4 | 14.1 | 16.6 | 38.0",
    "4.7 | 10.2 | 4.8 | 22.4 | 25.9 | 36.7 | 77.2",
    "11.7 | 12.6 | 5.5 | 25.8 | 23.6 | 32.5 | 74.8",
  ]
}
