# Five Thieves, Seven Jewels

This is a server for a bargaining game. Five thieves take turns proposing how to divide seven jewels, and each knows only what the jewels are worth to themselves. They buy and sell votes in private deals, which the server enforces, and reveals at the end. One to five people can play, and computers take the other seats.

## Running a game
Build the server, and start it:

    stet build
    tmp/main --listen 127.0.0.1:9000

Each player connects with any client that sends and shows lines of text, such as `nc 127.0.0.1 9000`. To try it alone, connect from another terminal, and type these lines:

    join ann
    start
    offer crow i pay 1 if i get ruby
    offer jay you pay 5
    deals
    auto

`start` seats four computers, and shows your values and the order of the turns, which are random. crow signs your offer, and jay drops the other. `deals` lists the signed deal, and any offers that the computers have made you. `auto` then has a computer play for you, so you see the rest of the game and the scores at once. To play it yourself, type `ready` in place of `auto`, and follow the prompts.

To play with friends, have each type `join NAME`, or `join NAME HIDEOUT` to keep the game to yourselves. It begins when five have joined, or when one of you types `start`. `help` lists the commands. `auto`, `quit`, `start` and `ready` are refused if any word follows, in case it's talk with the `say` forgotten.

Games are kept in memory, so stopping the server ends them. The connection isn't encrypted.

## The game
Each thief has 30 coins, one vote, and secret values for the seven jewels, which add up to 100. Turns go in a random order, and each round has three phases:

1. **Bargain** until all five type `ready`, or for 3 minutes (`--bargain-time`). Talk with `say` and `tell`, and make deals.
2. **Propose.** The thief whose turn it is, who is called the author, gives out every jewel that's left, within 90 seconds (`--move-time`). They might type `propose me ruby diamond topaz, bob opal, eve pearl emerald sapphire`. Deals can be made until then.
3. **Vote** in secret, with `vote yes` or `vote no`, and the same time limit. Everyone sees who has voted, and then the totals. More than half of the remaining votes accept the proposal, and end the game. Otherwise its author loses their vote, and the jewel that was announced as at stake is lost. If all five proposals fail, so is the rest.

At the end the deals are paid, and each thief scores their coins plus what their jewels are worth to them. The highest score wins, and a tie shares the win. Everyone then sees the reckoning, which has all the values, ballots and signed deals.

### Deals
A deal is between two thieves, and nobody else sees it until the end. For example, ann can make bob this offer in the first round, whoever's turn it is:

    offer bob i pay 5 if i get ruby, you pay 3 if you get opal

bob is shown the terms and the offer's number, and answers `sign ann 1` or `drop ann 1`.

A payment can depend on who gets one jewel, or on whose proposal passes. A deal can also promise a vote, as in `you vote yes on mine if you get opal`, and the server then refuses any ballot that would break the promise. A vote can depend on who that proposal gives any number of jewels to. `help deals` has more examples.

A deal is refused if it could make you vote both ways, or pay more than your 30 coins. The same coins can back payments that can't both fall due, such as 30 if bob gets the ruby and 30 if cat does. Your open offers bind you like signed deals, until they're dropped or a proposal is made.

Talk can be dressed up to look like the server's words. Only `deals` shows what's really signed.

### Playing both sides
The reckoning also names each thief who played both sides. That goes by the terms of the deals, and not by the ballots. For each proposal that came to a vote, take the deals signed by then:
- A term is *for* the proposal if it promises a yes on it, whatever the condition, or pays if it passes.
- A term is *against* it if it promises a no on it, whatever the condition, or pays unless it passes, or pays if a later proposal passes.
- Payments on jewels take no side, and nor does any other term. It doesn't matter which signer a term binds.
- A deal takes a side when it has a term on that side and none on the other.
- A thief played both sides if they had a deal for the proposal with one partner, and a deal against it with a different partner.

The reckoning lists, in turn order, all of that thief's partners in deals for, and then all in deals against, so a partner may be in both lists.

### Leaving and coming back
**If you're cut off,** your seat and your deals stand, and the clock plays for you. Connect again and type `resume TOKEN`, with the token that you were shown as the game began. Once everyone has left, a game with computers is kept for five minutes, and any other is forgotten.

**If you're called away,** type `auto`, at any point in any game. Your open offers, made or received, are dropped, and a computer plays your seat from then on, under your name and with your values. What you've done stands, the clock runs on, and the score is yours, but you can't take the seat back. You can stay to watch, use `say`, `tell`, `look`, `deals` and `help`, or leave and `resume`. The game now counts as one with computers, and once they play all five seats, they finish it at once.

## Known limits
- A computer may give jewels to voters who have promised it a no.
- A computer's open offers outlast its later deals, so it can buy a spare no, or sell its yes at an old price.
- A computer's price on the fourth proposal leaves out coins that depend on the fifth.
- A deal that gains a computer one coin can tie up its purse.
- A vote that's paid for in advance may never fall due, if a jewel that it names is lost later.
- Talk can be padded with characters that only look blank.
- A stranger who deserts enough games pushes out those that are being kept.

## How the computers play
You can play without reading this section. A computer has a person's coins, values and limits, and knows only what a person in its seat would. It never talks, and it moves at once. It plays as follows, apart from the known limits above.

Its only chance is a secret mood, drawn for each round, that places its prices in the ranges below. Percentages are of what the remaining loot is worth to it, rounded up, so in round 1 they're points.

| | Its price |
|-|-|
| Its yes | 20 to 50%, or 40 to 60% if it proposes next. On the fourth proposal, more than it could keep in the fifth. Never under a fifth. |
| Its no | 5 to 15%, in coins, and only on this round's proposal |
| A jewel in its proposal | More than the jewel is worth to it, as in `offer crow i pay 10 if i get opal`, unless it needs that jewel to buy a vote |

- **Signing.** It signs any offer that only pays it. For a vote, it counts just the jewels that the vote's condition gives it and the payments that are certain, less any that it might have to make. If the vote would cost it coins under other deals, it adds those to the price. It takes no bets: it drops any deal that could lose it coins and brings no vote that it can use. It signs nothing with a no on its own proposal.
- **Buying.** As the author it pays up to 25% for a yes that it needs, or 40% once the bargaining is over. Where a deal makes it pay coins for a yes, that limit covers the jewels and all the net coins together. It signs a yes that asks only for jewels, however many, since it needn't give them. If its turn is next, it pays 11 to 15% for each no that it needs. Offered a no that it's bidding for, at that price or less, it withdraws the bid and signs.
- **Offering.** As a round begins, it offers its yes to a person who is the author, for its price and another 10% of the loot, so haggling pays. As the author, it offers each voting person a pair of its cheapest jewels for a yes. If its turn is next, it bids for noes.
- **Among themselves.** When the bargaining ends on a computer's turn, the computers withdraw their open offers. The next to propose bids for the others' noes, and then each that's free offers the author its yes. On a person's turn they don't deal with each other.
- **Proposing.** It finds the best split that its deals make sure of passing. It takes a chance instead if there's none, or if that looks far better, by giving two jewels to each unbound voter that it needs. It picks those that cost it least, counting the coins that it would forgo. If any split would leave it better off than losing all the loot, it proposes one that does, even if that leaves the unbound voters one jewel each, or none.
- **Voting.** Unbound, it votes yes on its own proposal, and on another's only if that gains it its usual price for a yes, compared with losing all the loot.

A computer that takes over a seat keeps its thief's deals, even those that it would have refused. If they promised a no on their own proposal, it looks for jewels that get it out of that, or else for one more voter, and may miss the best split.

### How good a game it is
Each row is 1,000 games of one player and four computers, in percent, with a shared win split evenly. A test in src/balance.tests plays them.

| The player | Wins | Won by 1st to propose | 2nd | 3rd | 4th | 5th | Past round 1 |
|-|-:|-:|-:|-:|-:|-:|-:|
| Plain | 24.3 | 25.2 | 18.8 | 25.4 | 14.1 | 16.6 | 38.0 |
| No deals, and proposes to keep everything | 4.7 | 10.2 | 4.8 | 22.4 | 25.9 | 36.7 | 77.2 |
| No deals, and gives two jewels to each voter needed | 11.7 | 12.6 | 5.5 | 25.8 | 23.6 | 32.5 | 74.8 |

The plain player offers each author a yes for their own two dearest jewels. As the author, they sign the cheapest offers that make a majority, if any do, and keep the other jewels. Unbound, all three back another's proposal only if it gives them as much as their two dearest jewels.

## What's proved
The proofs cover one move at a time, once its line has been read. They don't rule out a panic (an internal error), except in adding up a thief's coins. A panic in a move undoes that move, and sends nothing.

**The rules.** These proofs stop at the game's own data, before it's put into words.
- A proposal gives each jewel that's left to exactly one thief, and a lost jewel never comes back.
- A thief who still has a vote can cast it once, either way, unless they promised otherwise. It's counted as cast and kept for the end, and only a majority accepts. Where a silent thief promised nothing, the clock votes yes only for the author.
- A rejection costs the author's vote and the jewel that was at stake, or all of the jewels after the last turn.
- No thief's deals can call for both yes and no on one proposal, and no ballot breaks a signed promise, even one that the clock casts. Nobody's vote is bound by a term that they neither offered nor signed.
- No open offer has a vote whose condition names a lost jewel, the jewel at stake if the vote is on a later proposal, or more jewels than that proposal will have.
- No thief's deals can cost more than 30 coins, however the game ends. Each signed payment that falls due goes to the other signer. Nobody ends in debt, and the five end with 150 coins between them.
- Only an offer's taker can sign it, and they get the terms that it had. A dropped offer is gone, and two thieves never use a deal's number again. A signed deal is never changed or removed.
- The reckoning comes only when the game is over. It has the values that the thieves played with and every signed deal, and it names just those who played both sides, each with just the right partners, in turn order.
- Nothing that a thief types restarts the clock without ending the phase, and nor does leaving or resuming. Each timeout moves the game on, and it has at most 15 phases.

**The secrets.** Until the game ends, the server's words tell a thief nothing about the others' values, how they voted, or the deals between them. That covers the opening, each move and its refusal, the time that's left, timeouts, leaving and resuming. For `auto`, it's only tested. Two things can still give a secret away:
- A vote's totals. 0 for and 5 against shows every ballot, and a yes cast by the clock may show a promise.
- What a thief chooses to do. A computer's offers follow its values, so after `auto` they can show which jewels are your cheapest.

That proof is about the words written for each seat, and not about delivering them, or how long a reply takes. It's also proved that each token is drawn apart from the random seed that decides a game's values, turns and stakes.

**The computers.** Each move that they make obeys the rules above. The code that gives them their turns is mostly just tested: no proof says that it plays each seat's own choice, sends nothing else, or leaves the clock alone.
- What a computer chooses doesn't depend on the others' values, ballots or moods, on deals that aren't its own, or on later stakes. The moods and the game's seed come from separate random draws.
- The news of its moves keeps the same secrets as a person's, and no other seat is sent anything when two computers deal.
- When the game is waiting for it to be ready, propose or vote, the game accepts the move that it chooses. The computers never go on moving for ever. That they stop with no move still owed is checked at run time.
- When it sells its yes on another's proposal, it gets at least a fifth of what the remaining loot is worth to it, in jewels and that deal's coins, if the vote falls due and the proposal passes.
- However the game ends, no deal that it offers or signs loses it more coins than its top price for that deal's votes. That's 25% for a yes on its own turn, or 40% after the bargaining, 15% for a no when its turn is next, and otherwise nothing. It's only tested that it can use the vote, that the jewels count toward the limit, and that a no costs no more than its own bid.
- It votes as it promised. Unbound, it votes yes on its own proposal, and on another's only if by its own count that beats losing all the loot. The count is only tested.
- By that same count, it never proposes a split that gains it nothing, if another would gain it something. That doesn't say that the gain is large, or that the proposal passes.

**Handing over.**
- Any thief in a game can hand over their own seat, once. That changes nobody else's, and dropping their offers leaves the phase and the clock alone.
- Only `auto` hands a seat over, and only for the connection that typed it. No move, timeout, leaving or resuming hands a seat over, or back.
- A computer moves only for a seat that was empty or handed over. A thief who has handed over can't offer, sign, drop, be ready, propose or vote.

## What's checked at run time
- Each time that the computers have moved, the server checks that the game isn't waiting for one.
- As each game starts, it checks that the order in which jewels are lost has each of the seven once.

## What's only tested
Tests check each of these, but no proof does.
- News and refusals reach the right connection, and a connection has one seat. Whispers and tokens stay private, and a whisper to a thief who has gone is refused.
- As a game starts, nothing but the roll call, a token and the opening is sent before any computer moves.
- The seed gives each game different values, turns and stakes, and no two thieves have the same values.
- Fair deals are accepted, apart from those that NOTES.md says are refused. Random games are checked against a plain model, with terms on up to three jewels.
- The worth of a thief's jewels, the scores and the winners are right. A thief who played both sides is named only once for each proposal.
- Commands are read correctly, and the words of the news and the reckoning match the game. White space in talk is collapsed. Reserved names are refused, and so are words after `auto`, `quit`, `start` and `ready`.
- The server notices each deadline. Hideouts and resuming work, and so do moves that players make at the same time.
- The limits on floods and on silence hold, and so do those on how long and how many deserted games are kept.
- Computers move after every change, answer each offer at once with steps that the game accepts, and are quick with 160 offers.
- `auto` drops just its thief's open offers, tells the others of none but their own, and is quick with 200 deals. A watcher is sent their seat's news, and can talk and resume.
- Computers sign, withdraw and offer as this page says. Each makes a person at most three offers in a round, and they deal with each other only after the bargaining. They find the best split that's sure to pass, and give unbound voters the jewels that cost least.

## The code
The program is in src/.

| Files | Job |
|-|-|
| loot, promise, payment, deals, game, reckoning | The rules, with no text or clock |
| command, phrase | Reading what players type |
| story, wording, finale, help | What players are told |
| computer, plan, ledger | How a computer proposes, votes and adds up its deals |
| prices, answers, offers and noes, in computer/ | How a computer bargains |
| gang, players, stand_ins | One game's clock and news, who plays each seat, and the computers' turns |
| state, deserted, post | All of the server's games and outboxes |
| main, session, silence | The flags, each connection, and how long it may be silent |
| lemmas/, secrecy/, computer/specs | Proofs, and the models and terms that claims use. Nothing runs them |

Most tests are beside the code that they test. main.tests runs the whole server on a simulated network, and test/run.stet plays the largest games on real sockets. random_games.tests and balance.tests play whole games against computers, with the helpers in den.tests.

To check everything, run `stet prove --thorough`, and then `stet test --thorough --scripts`.
