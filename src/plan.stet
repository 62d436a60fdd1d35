// Finds what a computer should propose.
//
// A payment depends on one jewel at most, so each jewel's owner adds to the author's score by
// itself. And a majority needs two other votes at most. So it's enough to try pairs of promises,
// and not every split.
import ./game { View }
import ./ledger { Backing, Ledger, net_by_jewel }
import ./loot {
  Jewel, Outcome, Seat, Split, gifts_to, jewel_count, seats, split_by, thief_count, votes_needed,
}
import ./promise { Promise }

// How many jewels go to a voter who has promised nothing, but whose yes is needed.
const full_sweetener = 2

// How likely it thinks such a voter is to vote yes. The next to propose has most reason to refuse.
const chance_of_yes = 0.25
const chance_of_yes_if_next = 0.05

// Jewels that bind a voter to a yes, and the points that the author gives up for that.
// `wanted` and `barred` have a bit for each jewel's owner, since there can be 960,000 pairs to try.
type Bribe { voter: Seat, gifts: Split, cost: Int, wanted: u64, barred: u64 }

pub type Planner {
  author: Seat,
  pub readonly lost: List<Jewel>,
  coins: Int,  // what passing is worth before any jewel is given, compared with losing everything
  points: [[Int; thief_count]; jewel_count],  // what the author scores for each jewel's owner
  favorites: [Seat; jewel_count],  // the owners who score the most
  // on this proposal, which only a person who handed over can have promised
  own_noes: List<Promise>,
  bribes: List<Bribe> = [],  // cheapest first
}
  claim every jewel: Jewel, owner: Seat {
    @points[Int(jewel)][owner] <= @points[Int(jewel)][@favorites[Int(jewel)]]
      and if @lost.has(jewel) { @points[Int(jewel)][owner] == 0 }
  }

pub fn Planner.new(view: View, ledger: Ledger) -> Planner {
  claim result.lost == view.lost

  // Its sums are the author's real score.
  claim every split: Split {
    if split.is_complete(view.lost) {
      result.gain_by(split)
        == Jewel.all.sum(jewel => if split.owner(jewel) == view.seat {
          view.values.of(jewel)
        } else {
          0
        })
          + ledger.net(Outcome { author: view.seat, split })
          - ledger.net(Outcome {})
    }
  } by {
    net_by_jewel(ledger, view.seat, split)
  }

  author = view.seat
  bare = ledger.net(Outcome { author })
  var points = [[0; thief_count]; jewel_count], favorites = [author; jewel_count]
  for at, jewel in Jewel.all {
    invariant every other: Jewel, owner: Seat {
      points[Int(other)][owner] <= points[Int(other)][favorites[Int(other)]]
        and points[Int(other)][owner]
          == if Int(other) >= at or view.lost.has(other) {
            0
          } else {
            points_for(view, ledger, other, owner)
          }
    }

    if view.lost.has(jewel) { continue }
    points[at] = points_by_owner(view, ledger, jewel, bare)
    favorites[at] = favorite(points[at], author)
  }

  coins = bare - ledger.net(Outcome {})
  own_noes = ledger.own_votes.filter(promise => promise.is_vote(:no, author))
  planner = Planner { author, lost: view.lost, coins, points, favorites, own_noes }
  Planner { ..planner, bribes: planner.bribes_for(ledger.votes) }
}

spec fn points_for(view: View, ledger: Ledger, jewel: Jewel, owner: Seat) -> Int {
  ledger.net_of_owner(jewel, owner) + if owner == view.seat { view.values.of(jewel) } else { 0 }
}

fn points_by_owner(view: View, ledger: Ledger, jewel: Jewel, bare: Int) -> [Int; thief_count] {
  proved require bare == ledger.net(Outcome { author: view.seat })
  claim every owner: Seat { result[owner] == points_for(view, ledger, jewel, owner) }

  var points = [0; thief_count]
  for owner in seats {
    split = gifts_to(owner, [jewel])
    proof net_by_jewel(ledger, view.seat, split)
    points[owner] = ledger.net(Outcome { author: view.seat, split }) - bare
  }

  points[view.seat] += view.values.of(jewel)
  points
}

// In a tie, the author keeps the jewel.
fn favorite(points: [Int; thief_count], author: Seat) -> Seat {
  claim every owner: Seat { points[owner] <= points[result] }

  var best = author
  for owner in seats {
    if points[owner] > points[best] { best = owner }
  }

  best
}

fn Planner.bribes_for(self, votes: [Backing]) -> List<Bribe> {
  var found = Set<(Seat, Split)>()
  for Backing { voter, promise } in votes {
    if not promise.is_vote(:yes, @author) { continue }
    for gifts in promise.ways_to_trigger(@lost) { found.add((voter, gifts)) }
  }

  found.map(((voter, gifts)) => @bribe(voter, gifts)).sorted_by(bribe => bribe.cost)
}

fn Planner.bribe(self, voter: Seat, gifts: Split) -> Bribe {
  var wanted = u64(0), barred = u64(0)
  for at, owner in gifts.owners {
    if owner is none { continue }
    for seat in seats {
      bit = u64(1) << (at * thief_count + seat)
      if owner == seat { wanted |= bit } else { barred |= bit }
    }
  }

  Bribe { voter, gifts, cost: @cost(gifts), wanted, barred }
}

// How much better the author does than by losing everything, if the best split with these gifts
// passes.
fn Planner.gain(self, gifts: Split) -> Int {
  @coins
    + Jewel.all.sum(jewel => @points[Int(jewel)][gifts.owner(jewel) else @favorites[Int(jewel)]])
}

// The same, for a whole split.
pub spec fn Planner.gain_by(self, split: Split) -> Int {
  @coins + Jewel.all.sum(jewel => if split.owner(jewel) is some(owner) {
    @points[Int(jewel)][owner]
  } else {
    0
  })
}

fn Planner.cost(self, gifts: Split) -> Int { @gain(Split {}) - @gain(gifts) }

fn Planner.complete(self, gifts: Split) -> Split {
  claim result.is_complete(@lost)

  split_by(jewel => {
    if @lost.has(jewel) { none } else { some(gifts.owner(jewel) else @favorites[Int(jewel)]) }
  })
}

// Voters who are all bound to a yes by these gifts.
type Coalition { voters: List<Seat> = [], gifts: Split = Split {} }

// The cheapest coalition of each size that the promises allow, up to a majority. The first has no
// voters and needs no promise, so there's always at least one.
fn Planner.coalitions(self) -> List<Coalition> {
  var found: List<Coalition> = [Coalition {}]
  cheapest = @bribes.first() else return found
  found.push(Coalition { voters: [cheapest.voter], gifts: cheapest.gifts })
  if votes_needed(@author) == 2 and @cheapest_pair() is some(pair) { found.push(pair) }
  found
}

fn Planner.cheapest_pair(self) -> Coalition? {
  var best: Coalition? = none, least = Int.max_value()
  for at, one in @bribes {
    if one.cost >= least { break }  // A pair costs at least as much as its dearer half.
    for other in @bribes[..at] {
      if other.voter == one.voter or (other.wanted & one.barred) != 0 { continue }
      if (other.wanted & one.wanted) == 0 and one.cost + other.cost >= least { continue }
      gifts = one.gifts.plus(other.gifts)
      if @cost(gifts) >= least { continue }
      least = @cost(gifts)
      best = Coalition { voters: [one.voter, other.voter], gifts }
    }
  }

  best
}

// What it takes to make a coalition up to a majority.
type Campaign {
  gifts: Split,         // the coalition's, and any that free the author's own vote
  courted: List<Seat>,  // the unbound voters who have to vote yes too
  can_pass: Bool,       // false if there are too few of those
}

// It courts the voters whose own turns are furthest off, since they have least reason to refuse.
fn Planner.campaign(self, coalition: Coalition) -> Campaign {
  freed = @free_own_vote(coalition.gifts)
  missing = votes_needed(@author) - coalition.voters.size + if freed is none { 1 } else { 0 }
  unbound = seats[@author + 1..].filter(voter => not coalition.voters.has(voter))
  Campaign {
    gifts: freed else coalition.gifts,
    courted: unbound.last_items(missing),
    can_pass: missing <= unbound.size,
  }
}

// Adds the cheapest way out of each of the author's own noes in turn. It's none if one has no way.
fn Planner.free_own_vote(self, given: Split) -> Split? {
  var gifts = given
  for no in @own_noes {
    ways_out = Promise { ..no, is_unless: not no.is_unless }.ways_to_trigger(@lost)
    gifts = try ways_out
      .filter(way => way.agrees_with(gifts))  // Each gift so far secures a vote, so it has to stay.
      .map(way => gifts.plus(way))
      .min_by(merged => @cost(merged))
  }

  gifts
}

fn Planner.chance_of_passing(self, campaign: Campaign) -> F64 {
  if not campaign.can_pass { return 0.0 }
  var chance = 1.0
  for voter in campaign.courted {
    chance *= if voter == @author + 1 { chance_of_yes_if_next } else { chance_of_yes }
  }

  chance
}

// The cheapest way to bring each courted voter's share up to `sweetener` jewels. They're chosen
// together, since one voter may be paying for the other's cheapest.
fn Planner.sweeten(self, campaign: Campaign, sweetener: Size) -> Split {
  var choices: List<Split> = [campaign.gifts]
  for voter in campaign.courted {
    for count in 1..=sweetener {
      choices = choices.flat_map(gifts => @ways_to_top_up(gifts, voter, count))
    }
  }

  choices.max_by(choice => @gain(choice)) else panic("there's always a way to top up")
}

// Each way to give the voter one more jewel, cheapest first, unless they already have `count` or
// there's none to spare.
fn Planner.ways_to_top_up(self, gifts: Split, voter: Seat, count: Int) -> List<Split> {
  spare = Jewel.all.filter(jewel => gifts.owner(jewel) is none and not @lost.has(jewel))
  if spare.is_empty() or gifts.share(voter).size >= count { return [gifts] }
  spare.map(jewel => gifts.plus(gifts_to(voter, [jewel]))).sorted_by(way => @cost(way))
}

// Gifts that might win a majority, and what the author expects to gain by them.
type Gamble { gifts: Split, expected: F64 }

fn Planner.gamble(self, campaign: Campaign, sweetener: Size) -> Gamble {
  gifts = @sweeten(campaign, sweetener)
  Gamble { gifts, expected: @chance_of_passing(campaign) * F64(@gain(gifts)) }
}

// If the sweeteners would leave the author nothing to gain, it makes them smaller, or gives none.
pub fn Planner.proposal(self) -> Split {
  claim result.is_complete(@lost)
  claim every other: Split {
    if other.is_complete(@lost) and @gain_by(other) > 0 { @gain_by(result) > 0 }
  }

  campaigns = @coalitions().map(coalition => @campaign(coalition))
  can_gain = @gain(Split {}) > 0
  for sweetener in reverse 1..=full_sweetener {
    gambles = campaigns.map(campaign => @gamble(campaign, sweetener))
    best = gambles.max_by(gamble => gamble.expected)
      else panic("there's always the coalition of no voters")
    if @gain(best.gifts) > 0 or not can_gain { return @complete(best.gifts) }
  }

  @complete(Split {})
}

// What the author gains by passing, if each vote that's still missing costs the going rate. Votes
// are no use if the proposal couldn't pass with them, or would gain nothing.
pub fn Planner.prospect(self, going_rate: Int) -> Int {
  @coalitions()
      .filter(each => each.voters.is_empty() or @could_pay_off(@campaign(each)))
      .map(each => @gain(each.gifts) - going_rate * (votes_needed(@author) - each.voters.size))
      .max()
    else panic("there's always the coalition of no voters")
}

fn Planner.could_pay_off(self, campaign: Campaign) -> Bool {
  campaign.can_pass and @gain(campaign.gifts) > 0
}
