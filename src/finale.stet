// Puts the end of a game into words, which are the same for everyone.
import ./loot { Jewel, Seat, Vote, seats }
import ./reckoning { Ending, Poll }
import ./wording

// `names` is in the order of the seats.
pub data Finale { names: List<Text>, ending: Ending }

pub fn Finale.text(self) -> Text {
  [
    "\n== The reckoning ==",
    @value_table(),
    @poll_list(),
    @deal_list(),
    @double_dealers(),
    @scores(),
  ].join("\n\n")
}

fn Finale.value_table(self) -> Text {
  heading = " ".repeat(@name_width()) + Jewel.all.map(jewel => jewel.name.pad_start(9)).join("")
  rows = seats.map(seat => {
    cells = Jewel.all.map(jewel => {
      mark = if @ending.outcome.split.owner(jewel) == seat { "*" } else { "" }
      "{mark}{@ending.values[seat].of(jewel)}".pad_start(9)
    })

    @names[seat].pad_end(@name_width()) + cells.join("")
  })

  section("What each jewel was worth to each thief (* marks who got it):", [heading] + rows)
}

fn Finale.poll_list(self) -> Text {
  if @ending.polls.is_empty() { return "Nothing came to a vote." }
  section(
    "The ballots:",
    @ending.polls.map(
      poll => "{@names[poll.author]}'s proposal. For: {@voters(poll, :yes)}. Against: {@voters(poll, :no)}."
    ),
  )
}

fn Finale.voters(self, poll: Poll, vote: Vote) -> Text {
  @list_names(seats.filter(seat => poll.ballots[seat] == vote))
}

fn Finale.deal_list(self) -> Text {
  if @ending.deals.is_empty() { return "No deals were signed." }
  var lines = List<Text>()
  for deal in @ending.deals.sorted_by(
    deal => deal.signed_in else panic("open offers have lapsed")
  ) {
    round = (deal.signed_in else panic("open offers have lapsed")) + 1
    signers = [deal.offer.maker, deal.offer.taker]
    lines.push("Round {round}, {@list_names(signers)}: {wording.terms(deal.offer, @names)}.")
    for signer in signers {
      paid = deal.takes_from(signer, @ending.outcome)
      if paid > 0 {
        lines.push("  {@names[signer]} pays up: {paid.with_noun("coin", "coins")}.")
      }
    }
  }

  section("The deals:", lines)
}

fn Finale.double_dealers(self) -> Text {
  lines = @ending.double_dealers().map(found => {
    sides = "{@list_names(found.backers)} (for) and with {@list_names(found.opponents)} (against)"
    "{@names[found.seat]}, on {@names[found.author]}'s proposal, had deals with {sides}."
  })

  if lines.is_empty() { "Nobody played both sides." } else { section("Playing both sides:", lines) }
}

fn Finale.scores(self) -> Text {
  rows = seats.sorted_by(seat => -@ending.score(seat)).map(seat => {
    score = "{@ending.score(seat)}".pad_start(3)
    parts = "{@ending.worth(seat)} in jewels + {@ending.coins(seat)} in coins"
    "{@names[seat].pad_end(@name_width())} {score} = {parts}"
  })

  winners = @ending.winners()
  verdict = if winners.size == 1 { "wins" } else { "share the win" }
  "{section("The scores:", rows)}\n{@list_names(winners)} {verdict}."
}

fn Finale.name_width(self) -> Size {
  @names.map(name => name.size).max() else panic("there are five")
}

fn Finale.list_names(self, thieves: [Seat]) -> Text {
  last = thieves.last() else return "nobody"
  others = thieves[..thieves.size - 1].map(seat => @names[seat])
  if others.is_empty() { @names[last] } else { "{others.join(", ")} and {@names[last]}" }
}

fn section(title: Str, lines: [Text]) -> Text { "{title}\n  {lines.join("\n  ")}" }
