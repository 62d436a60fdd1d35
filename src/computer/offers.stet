// The offers that a computer makes.
part of computer

// It asks for the rest of its price in jewels, so that an author can afford several votes.
const most_coins_asked = 10

// Each person gets two offers at most, as the round begins.
fn Computer.offers_to_people(self) -> List<Step> {
  claim every step in result {
    step is :offer(_, given, asked) and @risks_only_its_price(given, asked)
  }

  people = seats[@view.author..].filter(seat => not @computers.has(seat))
  if @is_author() { return people.flat_map(person => @bids_for_yes(person)) }
  (if people.has(@view.author) { @sale() } else { [] }) + @bids_for_noes(people)
}

// Offers the author its yes, for a little more than it would take.
fn Computer.sale(self) -> List<Step> {
  claim every step in result {
    step is :offer(_, given, asked)
      and @is_paid_for_yeses(given, asked)
      and given.payments.is_empty()
  }

  if @view.seat <= @view.author { return [] }
  price = @asking_price()
  gifts = @jewels_for(price)
  shortfall = price - @worth_of_share(gifts)
  condition = Condition { question: :author, answer: @view.author }
  var asked = Pledge {}
  if shortfall > 0 {
    asked.payments.push(Payment { coins: min(shortfall, purse), condition })
  }

  [:offer(@view.author, @yes_for(gifts), asked)]
}

// The fewest jewels that come close to this price, or else all of them.
fn Computer.jewels_for(self, price: Int) -> Split {
  claim @points(result) + most_coins_asked >= price or @points(result) == @points_left()

  bundles(@loot())
      .map(bundle => gifts_to(@view.seat, bundle))
      .filter(gifts => @worth_of_share(gifts) + most_coins_asked >= price)
      .min_by(gifts => (gifts.share(@view.seat).size, (@worth_of_share(gifts) - price).abs()))
    else gifts_to(@view.seat, @loot())
}

// Every choice of some of these jewels.
fn bundles(jewels: [Jewel]) -> List<List<Jewel>> {
  var found: List<List<Jewel>> = [[]]
  for jewel in jewels { found.append(found.map(bundle => bundle + [jewel])) }
  found
}

// It has a pair of its cheapest jewels for each vote that it needs, and lets the voter choose.
fn Computer.bids_for_yes(self, voter: Seat) -> List<Step> {
  claim every step in result {
    step is :offer(_, given, asked) and @risks_only_its_price(given, asked)
  }

  cheapest_first = @loot().sorted_by(jewel => @view.values.of(jewel))
  cheapest_first[..2 * votes_needed(@view.author)].chunks(2)
    .map(pair => Step.offer(voter, Pledge {}, @yes_for(gifts_to(voter, pair))))
}

fn Computer.yes_for(self, gifts: Split) -> Pledge {
  Pledge { promises: [Promise { author: @view.author, vote: :yes, gifts }] }
}

fn Computer.withdrawals(self) -> List<Step> {
  @view.deals
    .filter(deal => not deal.is_signed() and deal.offer.maker == @view.seat)
    .map(withdrawal)
}

fn withdrawal(own: Deal) -> Step { :drop(own.offer.taker, own.number) }
