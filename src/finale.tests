import ./deals { Deal }
import ./loot { Outcome, Split, Values }
import ./phrase { Speaker }

const names: List<Text> = ["ann", "bob", "carol", "dan", "eve"]

const values = [
  Values { points: [30, 22, 16, 12, 9, 7, 4] },
  Values { points: [4, 30, 22, 16, 12, 9, 7] },
  Values { points: [7, 4, 30, 22, 16, 12, 9] },
  Values { points: [9, 7, 4, 30, 22, 16, 12] },
  Values { points: [12, 9, 7, 4, 30, 22, 16] },
]

fn signed(round: Seat, maker: Seat, taker: Seat, terms: Str) -> Deal {
  offer = Speaker { names, seat: maker, addressee: taker }.offer(terms)
  Deal { offer, number: 1, signed_in: round }
}

test "the reckoning reveals every thief's values, ballots and deals" {
  ending = Ending.new(
    outcome: Outcome { author: 1, split: Split { owners: [0, 1, none, 3, 1, 3, 4] } },
    values: values,
    deals: [
      signed(0, 0, 2, "i pay 1, i pay 9 if mine passes, you vote yes on mine"),
      signed(0, 3, 2, "i pay 4 unless i get opal, you pay 2, i vote no on ann's"),
      signed(1, 1, 3, "you vote yes on mine if you get sapphire and pearl"),
    ],
    polls: [
      Poll { author: 0, ballots: [:yes, :no, :yes, :no, :no] },
      Poll { author: 1, ballots: [none, :yes, :yes, :yes, :yes] },
    ],
  )

  expect Finale { names, ending }.text() == """

    == The reckoning ==

    What each jewel was worth to each thief (* marks who got it):
             diamond     ruby  emerald sapphire     opal    pearl    topaz
      ann        *30       22       16       12        9        7        4
      bob          4      *30       22       16      *12        9        7
      carol        7        4       30       22       16       12        9
      dan          9        7        4      *30       22      *16       12
      eve         12        9        7        4       30       22      *16

    The ballots:
      ann's proposal. For: ann and carol. Against: bob, dan and eve.
      bob's proposal. For: bob, carol, dan and eve. Against: nobody.

    The deals:
      Round 1, ann and carol: ann pays 1; ann pays 9 if ann's proposal passes; carol votes yes on ann's proposal.
        ann pays up: 1 coin.
      Round 1, dan and carol: dan pays 4 unless dan gets opal; dan votes no on ann's proposal; carol pays 2.
        dan pays up: 4 coins.
        carol pays up: 2 coins.
      Round 2, bob and dan: dan votes yes on bob's proposal if dan gets sapphire and dan gets pearl.

    Playing both sides:
      carol, on ann's proposal, had deals with ann (for) and with dan (against).

    The scores:
      dan    74 = 46 in jewels + 28 in coins
      bob    72 = 42 in jewels + 30 in coins
      ann    59 = 30 in jewels + 29 in coins
      eve    46 = 16 in jewels + 30 in coins
      carol  33 = 0 in jewels + 33 in coins
    dan wins.
    """
}

test "a game in which nobody did anything is a tie" {
  ending = Ending.new(Outcome {}, values, deals: [], polls: [])
  text = Finale { names, ending }.text()
  expect text.contains(
    "Nothing came to a vote.\n\nNo deals were signed.\n\nNobody played both sides."
  )
  expect text.ends_with("\nann, bob, carol, dan and eve share the win.")
}
