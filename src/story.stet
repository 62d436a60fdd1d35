// Puts a game into words for one thief. It sees only that thief's `View`, so it has no secrets to
// let slip.
import ./deals { Deal, Objection, max_deals }
import ./game { Event, Refusal, Tally, View }
import ./loot { Jewel, Seat, Split, seats, thief_count }
import ./payment { purse }
import ./wording

// `names` is in the order of the seats.
pub data Narrator { names: List<Text>, view: View, time_left: Duration, computers: List<Seat> = [] }

pub fn Narrator.opening(self) -> Text {
  """
    The gang is complete, and will propose in this order: {@list_names(seats)}.
    {@computer_line()}{@tell(:round_began)}
    """
}

fn Narrator.computer_line(self) -> Text {
  if @computers.is_empty() { "" } else { "Computers: {@list_names(@computers)}.\n" }
}

pub fn Narrator.tell(self, event: Event) -> Text {
  match event {
    :readied(seat) => "{@names[seat]} is ready."
    :offered(deal) | :signed(deal) => @describe(deal)
    :dropped(by, deal) => "Dropped by {@names[by]} ({@label(deal)})."
    :bargaining_ended => "The bargaining is over. {@prompt()}"
    :proposed(_) => @prompt()
    :voted(seat) => "{@names[seat]} has voted."
    :rejected(author, tally, lost) => @rejection(author, tally, lost)
    :accepted(author, tally) => "{@names[author]}'s proposal passes, {count(tally)}."
    :round_began => "\n{@situation()}"
  }
}

// The answer to `look`.
pub fn Narrator.status(self) -> Text {
  "{@situation()}\n{@computer_line()}Waiting for {@list_names(@view.awaited)}."
}

// The answer to `deals`.
pub fn Narrator.deal_list(self) -> Text {
  if @view.deals.is_empty() { return "You have no deals, and no open offers." }
  @view.deals.map(deal => @describe(deal)).join("\n")
}

fn Narrator.situation(self) -> Text {
  author = @names[@view.author]
  left = Jewel.all.filter(jewel => not @view.lost.has(jewel))
  dearest_first = left.sorted_by(jewel => -@view.values.of(jewel))
  voters = seats[@view.author..]
  """
    == Round {@view.author + 1} of {thief_count}: {author}'s turn ==
    The loot, as only you value it: {dearest_first.map(jewel => @priced(jewel)).join(", ")}.
    Voting: {@list_names(voters)}. It takes {voters.size / 2 + 1} to pass.
    If it fails, {author} loses their vote, and {@stake()}.
    {@prompt()}
    """
}

fn Narrator.stake(self) -> Text {
  if @view.author == thief_count - 1 { return "all of the loot is lost" }
  "the {@view.at_stake.name} is lost"
}

// Says what the game is waiting for.
fn Narrator.prompt(self) -> Text {
  author = @names[@view.author]
  is_awaited = @view.awaited.has(@view.seat)
  match @view.stage {
    :bargaining if is_awaited => "Bargain now, and type ready when you're done. {@clock()}"
    :bargaining => "The others are still bargaining. {@clock()}"
    :proposing if is_awaited =>
      "Divide the loot: propose NAME JEWEL JEWEL, NAME JEWEL, ... {@clock()}"
    :proposing => "{author} is dividing the loot. {@clock()}"
    :voting(split) => {
      request = if is_awaited { @ballot_request() } else { "The others are voting." }
      "{author} proposes:\n{@shares(split)}\n{request} {@clock()}"
    }
    :over => "The game is over."
  }
}

fn Narrator.ballot_request(self) -> Text {
  vote = @view.promised_vote else return "Type vote yes, or vote no."
  "You're bound by a deal: type vote {vote.name}."
}

// What this thief calls a deal in commands: the other signer's name, and its number.
fn Narrator.label(self, deal: Deal) -> Text {
  "{@names[deal.offer.partner_of(@view.seat)]} {deal.number}"
}

fn Narrator.describe(self, deal: Deal) -> Text {
  label = @label(deal)
  terms = wording.terms(deal.offer, @names)
  if deal.is_signed() { return "Signed ({label}): {terms}." }
  if deal.offer.maker == @view.seat { return "You offer ({label}): {terms}." }
  "{@names[deal.offer.maker]} offers: {terms}. Type sign {label}, or drop {label}."
}

fn Narrator.clock(self) -> Text {
  seconds = @time_left.ms().ceil_div(1000)
  "[{seconds / 60}:{(seconds % 60).zero_pad(2)} left]"
}

fn Narrator.shares(self, split: Split) -> Text {
  seats
    .map(seat => {
      share = split.share(seat)
      worth = share.sum(jewel => @view.values.of(jewel))
      note = if seat == @view.seat { " (worth {worth} to you)" } else { "" }
      "  {@names[seat]}: {list_jewels(share)}{note}"
    })
    .join("\n")
}

fn Narrator.rejection(self, author: Seat, tally: Tally?, lost: Jewel) -> Text {
  name = @names[author]
  cause = match tally {
    some(votes) => "{name}'s proposal fails, {count(votes)}."
    none => "{name} proposed nothing in time."
  }

  if author == thief_count - 1 {
    return "{cause} Nobody has a vote left, so all the loot is lost."
  }

  "{cause} {name} loses their vote, and the {lost.name} is lost."
}

fn Narrator.priced(self, jewel: Jewel) -> Text { "{jewel.name} {@view.values.of(jewel)}" }

fn Narrator.list_names(self, thieves: [Seat]) -> Text {
  thieves.map(seat => @names[seat]).join(", ")
}

fn list_jewels(jewels: [Jewel]) -> Text {
  if jewels.is_empty() { "nothing" } else { jewels.map(jewel => jewel.name).join(", ") }
}

fn count(tally: Tally) -> Text { "{tally.yes} for and {tally.no} against" }

pub fn Narrator.explain(self, refusal: Refusal) -> Text {
  match refusal {
    :not_bargaining => "This round's bargaining is over."
    :already_ready => "You're ready already."
    :not_your_turn => "It's {@names[@view.author]}'s turn to propose."
    :too_early => "Wait until everyone is ready."
    :already_proposed => "You've made your proposal."
    :incomplete_split => {
      left = Jewel.all.filter(jewel => not @view.lost.has(jewel))
      "Give out all of these, and no others: {list_jewels(left)}."
    }
    :nothing_to_vote_on => "There's no proposal to vote on yet."
    :no_vote => "You lost your vote when your proposal failed."
    :already_voted => "You've voted already."
    :promised(vote) => "You signed a deal to vote {vote.name}."
    :no_deals_now => "No deals can be made during a vote."
    :game_over => "The game is over."
  }
}

pub fn Narrator.object(self, objection: Objection) -> Text {
  match objection {
    :with_yourself => "A deal takes two thieves."
    :too_many_deals => "You can make at most {max_deals} deals, counting your open offers."
    :no_such_offer => "There's no such offer open to you. Type deals to list them."
    :jewel_is_lost(jewel) => "The {jewel.name} is already lost."
    :jewel_will_be_lost(jewel, author) =>
      "The {jewel.name} will be lost before {@names[author]}'s proposal."
    :too_many_jewels(author, most) => "{@names[author]}'s proposal will have only {most} jewels."
    :already_rejected(author) => "{@names[author]}'s proposal has already failed."
    :will_have_no_vote(voter, author) =>
      "{@names[voter]} proposes before {@names[author]}, so has no vote on that proposal."
    :could_vote_both_ways(voter, author) =>
      "That could make {@names[voter]} vote both ways on {@names[author]}'s proposal."
    :could_owe(payer, coins) => "That could make {@names[payer]} pay {coins} coins, of {purse}."
  }
}
