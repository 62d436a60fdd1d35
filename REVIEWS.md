# Reviews

## 2027-01-07, at b0c22c6
I found four bugs, all in how a computer plays. I found none in enforcing deals, keeping secrets or scoring.

### What I tried
All of it was on the built server, over TCP.
- 600 random games, 60 at a time, with one to five people, `auto`, `resume`, and names such as "yes", "pay" and "crow". A separate script checked the ballots, coins and scores against the words of all 3,386 signed deals, and that each person was shown just their own signings. All agreed, and nothing panicked.
- 160 deals of eight terms with one computer. Each answer took under 2 ms, and finishing the game under 10 ms.
- Lines of 511 to 513 and 100,000 bytes, CR LF, emoji, control characters, odd numbers, a line cut off by a closed connection, a game run out by the clock, and a restart.
- Offers meant to trick a computer, and the gaps listed under "For the owner to decide".

### Bugs
Turns go ann, bob, cat, dan, eve.

**1. From round 3, a computer can be made to give away all the loot, for nothing.**
- Input: two proposals fail, and cat types `auto`. eve types `offer cat i vote yes on yours if i get` and the five jewels that are left. The computer signs, and the others type `ready`.
- Right: a proposal that leaves cat something. README.md says that it takes a chance "if that looks far better" than its sure split, and that it pays at most 25 or 40% for a yes. This split pays 100%, and gains it nothing.
- Seen: it proposes that eve gets all five, and votes yes. eve scores 114, and cat 30. That split was proposed in 24 of 40 games. With `, i pay 10 unless yours passes` added, so that passing leaves cat worse off than failing, it was still proposed in 14 of 40.
- A computer seated by `start` with four people did it in 26 of 40 games in round 3, and in all 40 in round 4. Offered a majority on such terms in round 1, it never did.

**2. A computer pays far over its limit for a yes, if the price is split in two.**
- Input: in round 1, ann types `auto`. The sapphire is worth 9 to her. bob types `offer ann you pay 15, you pay 15 if yours passes, i vote yes on yours if i get sapphire`.
- Right: it's dropped. It costs 39 points, and README.md says "up to 25% for a yes that it needs, in jewels and coins". The cheaper `you pay 17, i vote yes on yours if i get sapphire` is dropped.
- Seen: it's signed, and bob gets the sapphire and all 30 of ann's coins. A lone player can do it too: crow drops `you pay 26, i vote yes on yours`, and then signs `you pay 15, you pay 15 if yours passes, i vote yes on yours`.

**3. A computer spends its jewels on voters that it knows must vote no.**
- Input: in round 1, ann signs dan's `i pay 1, i vote no on yours unless i get emerald`, and the same from eve for the diamond. Those are worth 16 and 22 to her. All are ready, and ann types `auto`.
- Right: it courts bob and cat, or gives dan and eve the jewels that free them. README.md says that it gives two cheap jewels "to each unbound voter that it needs".
- Seen: it gives two cheap jewels each to dan and eve, who both get "You signed a deal to vote no." bob and cat get nothing, and it can pass only if both vote yes for that.

**4. A computer buys a no that it doesn't need.**
- Input: in round 2, cat types `auto`, and the computer bids 15 for eve's no. dan types `offer cat you pay 8, i vote no on bob's`, and it signs. eve types `sign cat 1`.
- Right: it buys just one. README.md says that it pays "for each no that it needs", and with four voters, its own no and one more are enough.
- Seen: both deals are signed, for 23 coins.

### For the owner to decide
I saw each of these. They may be deliberate, but could hurt a player.
- **Any line that starts with the word `auto` gives the seat away for good.** That includes `auto off`, and `auto is what you type if you have to go` with the `say` forgotten. Should words after it be refused?
- **One stranger can wipe out every kept game.** Joining, starting and hanging up 1,001 times took 0.3 s, and a lone player who had just been cut off couldn't resume.
- **A thief who types `auto` and leaves may never learn their score,** since a finished game can't be resumed.
- **Five friends lose their game if all their connections close at once,** unless one has typed `auto`.
- **A stranger can join a hideout, type `start` and leave.** Those who were waiting for friends get computers, and a dead seat that nobody can hand over.
- **Talk can still be padded,** which helps it pass for the server's words. Runs of U+2800 and U+3164 look blank, but aren't white space, and are passed on as typed.
- **A computer that inherits a no on its own proposal can miss a sure win.** Three voters had each promised a yes for one jewel, which left it 80 points. It took a chance on 68 instead.
- **Some fair deals are refused.** 15 coins if the fifth proposal passes, and 5 on each of four jewels, gets "That could make eve pay 35 coins", though that proposal has only three jewels.
- **A computer's purse can be tied up for one coin.** It signs `i pay 30, you pay 29`, and then can't pay 2 for a yes.

## 2027-01-07, second review, at ecf63ef
The code is as it was for the review above, so I looked where that one didn't. I found four more bugs, again all in how a computer plays. I found none in refusing deals, the reckoning, the timers or the connections.

### What I tried
All of it was on the built server, over TCP.
- 1,000 random games of five people, with 16,369 offers whose terms name up to two jewels. A separate script tried every ending to decide which offers and signings to refuse, and worked out the winners and who played both sides. It agreed on all of them, including 6,613 refusals, 2,863 lines under "Playing both sides" and 21 shared wins.
- The timers, in real time: 10 minutes outside a gang and after a game, 30 in a hideout (with news arriving, or half a line sent), over 30 of silence in a game, and resuming a kept game at 4:57, at 5:03 and after leaving it twice.
- 80 connections resuming one seat at once, 100 joining one hideout at once, piped input beyond the line rate, a client that stops reading, and resuming with 200 of the longest offers (357 KB).
- 400 games run out by the clock together. 15,000 games of five computers, over which memory stayed at 5 MB.
- The second row of README.md's table, over 2,000 games. The player won 3.5%, and 77.0% went past round 1, which is within chance of its figures.
- Deals with a computer that are each fair alone, but meet another deal or its own plan.

### Bugs
Turns go ann, bob, cat, dan, eve. Each input gave the same result in 40 of 40 games.

**1. A computer takes a bet that its own offers make it lose, and pays 28 coins for nothing.**
- Input: in round 1, ann types `auto`. The computer offers bob its two cheapest jewels for a yes, of which one is the topaz. bob types `offer ann i pay 1, you pay 29 if yours passes, i pay 29 if you get topaz`, and then `sign ann 1`. cat types `sign ann 2`, and all are ready.
- Right: bob's offer is dropped, and ann scores 98, as she does without it. README.md says "It takes no bets", and this deal brings it no vote.
- Seen: it signs, and then gives bob the topaz. ann ends with 2 coins and scores 70, and bob ends with 58 coins.
- A lone player can do it too, knowing only what the computer's offer shows. They ended round 1 with 58 coins in 24 of 100 games.

**2. A computer that has sold its cheap jewels gives away its dearest, and keeps none.**
- Input: in round 1, ann types `auto`. The ruby, sapphire and pearl are worth 4, 7 and 9 to her. bob types `offer ann i pay 5 if i get ruby, i pay 8 if i get sapphire, i pay 10 if i get pearl`. It signs, and all are ready.
- Right: it keeps the jewels worth 16, 22 and 30, and scores 98 if that passes, as it does without the deal, which binds it to nothing. README.md says that it sells a jewel "unless it needs that jewel to buy a vote", and gives "two cheap jewels" to each unbound voter.
- Seen: bob gets his three, dan gets those worth 12 and 16, eve those worth 22 and 30, and ann nothing. When that passes, ann scores 53, so an offer that only pays her has cost her 45 points.
- A lone player who bid 8, 8 and 13 for jewels that a computer author had offered made it keep nothing in 13 of 100 games.

**3. A computer sells its yes on the fourth proposal for 29 less than it's sure of in the fifth.**
- Input: three proposals fail, and eve types `auto`. The diamond is at stake, and the other three jewels are worth 51 to her. ann types `offer eve i pay 30 if yours passes`, and it signs. dan types `offer eve i pay 1 if mine passes, you vote yes on mine if you get ruby opal pearl`, and proposes that.
- Right: dan's offer is dropped. eve's no alone fails his proposal, and her yes alone passes her own, for a certain 111. README.md gives its price as "more than it could keep in the fifth", and says "If the vote would cost it coins under other deals, it adds those to the price."
- Seen: it signs, and eve scores 82.

**4. A computer's yes stays on sale at the old price after it's been paid to want the proposal to fail.**
- Input: in round 1, eve types `auto`, and the computer offers ann its yes, here for a jewel worth 30 and 4 coins. bob types `offer eve i pay 30 unless ann's passes`, and it signs. ann types `sign eve 1`.
- Right: that offer is no longer open. The yes now costs eve 30 coins under another deal, which README.md says that it adds to the price. When ann types the very same terms as an offer of her own, it drops them.
- Seen: ann's `sign` succeeds, so the yes goes for a gain of 4, and bob's 30 coins haven't changed its price. Bug 4 of the review above also turns on an offer that was left open.

### For the owner to decide
I saw each of these. They may be deliberate, but could hurt a player.
- **A computer refuses a free no from a voter whom it's offering 15 for that no.** It dropped eve's `offer bob i vote no on ann's`, and then paid cat 11 for the same vote.
- **`quit`, `start` and `ready` ignore the words after them,** as `auto` does. With the `say` forgotten, `quit stalling, bob` hangs up, and `start when bob gets here` gives bob's seat to a computer.
- **A paid-for vote can still turn out empty,** as NOTES.md allows. In round 1, cat signed dan's `you pay 10, i vote yes on yours if i get diamond`. The diamond was lost in round 2. dan was given every jewel that was left, voted no, and was paid the 10. Neither README.md nor `help deals` warns of this.
- **Open offers lapse without a word,** even those about a later proposal. `help deals` gives the rule, but neither thief is told when it happens.
