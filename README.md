# Five Thieves, Seven Jewels

A bargaining game for five players, who sign private side deals that the server enforces. Players need only a client that sends and shows lines of text.

    stet build
    tmp/main --listen 127.0.0.1:9000

Then each player runs `nc 127.0.0.1 9000` and types `join NAME`. Friends can keep a game to themselves with `join NAME HIDEOUT`. The game starts when five have joined, and `help` lists the commands. Games are kept in memory, so stopping the server ends them. The connection isn't encrypted.

## The game
Each thief has 30 coins, one vote, and secret values for the seven jewels, which add up to 100. Turns go in a random order, and each round has three phases:

1. **Bargain** until all five type `ready`, or for 3 minutes (`--bargain-time`). Talk with `say` and `tell`, and make deals.
2. **Propose.** The thief whose turn it is gives out every jewel that's left, within 90 seconds (`--move-time`). Deals can be made until then.
3. **Vote** in secret, with the same time limit. More than half of the remaining votes accept the proposal, and end the game. Otherwise its author loses their vote, and the jewel that was announced as at stake is lost. If all five proposals fail, so is the rest.

At the end the deals are paid, and each thief scores their coins plus what their jewels are worth to them. Everyone then sees all the values, ballots and signed deals, and who was playing both sides.

Here it's ann's turn:

    ann:  offer bob i pay 5 if i get ruby, you vote yes on mine if you get opal
    bob:  sign ann 1
    cat:  offer dan i pay 10 unless ann's passes, you vote no on ann's
    dan:  drop cat 1
    all:  ready
    ann:  propose me ruby diamond topaz, bob opal, eve pearl emerald sapphire
    bob:  vote no
          Error: You signed a deal to vote yes.

A payment can depend on who gets one jewel, or on whose proposal passes. A promised vote can depend on who that proposal gives any number of jewels to. The same coins can back payments that can't both fall due, such as 30 if bob gets the ruby and 30 if cat does. Your open offers bind you like signed deals, until they're dropped or a proposal is made.

## What's proved
- A proposal gives each jewel that's left to exactly one thief, and a lost jewel never comes back.
- When votes are counted, only a majority accepts. A rejection costs the author's vote and one jewel, or all of them after the last turn.
- No thief's deals can call for both yes and no on one proposal, and no ballot breaks a signed promise.
- No thief's deals can cost more than 30 coins, however the game ends. Nobody ends in debt, and the five end with 150 coins between them.
- A signed deal is never changed or removed.
- A thief's view of the game has their own values, and only their own deals. Making, signing or dropping an offer doesn't change anyone else's view, and its event is marked for those two alone. The ending can't be had until the game is over.
- Each timeout moves the game on, and it has at most 15 phases.

## What's only tested
- That fair deals are accepted, and that a term's condition means what its words say. Random games are checked against a plain model.
- That a refusal says nothing about other thieves' deals.
- The scores, and who was playing both sides.
- Reading commands, wording the news and sending it to the right connection.
- The clock, the hideouts, resuming a seat, and players who act at the same time.

## The code
All of it is in src/.

| Files | Job |
|-|-|
| loot, promise, payment, deals, game, reckoning | The rules, with no text or clock |
| command, phrase | Reading what players type |
| story, wording, finale, help | What players are told |
| gang, state, post, talk, main | Seats, deadlines, outboxes and connections |
