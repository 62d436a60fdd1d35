# Reviews

## 2027-01-07, at b0c22c6
I found four bugs, all in how a computer plays. I found none in enforcing deals, keeping secrets or scoring.

### What I tried
All of it was on the built server, over TCP.
- 600 random games, 60 at a time, with one to five people, `auto`, `resume`, and names such as "yes", "pay" and "crow". A separate script checked the ballots, coins and scores against the words of all 3,386 signed deals, and that each person was shown just their own signings. All agreed, and nothing panicked.
- 160 deals of eight terms with one computer. Each answer took under 2 ms, and finishing the game under 10 ms.
- Lines of 511 to 513 and 100,000 bytes, CR LF, emoji, control characters, odd numbers, a line cut off by a closed connection, a game run out by the clock, and a restart.
- Offers meant to trick a computer, and the gaps listed under "For the owner to decide".

### Bugs
Turns go ann, bob, cat, dan, eve.

**1. From round 3, a computer can be made to give away all the loot, for nothing.**
- Input: two proposals fail, and cat types `auto`. eve types `offer cat i vote yes on yours if i get` and the five jewels that are left. The computer signs, and the others type `ready`.
- Right: a proposal that leaves cat something. README.md says that it takes a chance "if that looks far better" than its sure split, and that it pays at most 25 or 40% for a yes. This split pays 100%, and gains it nothing.
- Seen: it proposes that eve gets all five, and votes yes. eve scores 114, and cat 30. That split was proposed in 24 of 40 games. With `, i pay 10 unless yours passes` added, so that passing leaves cat worse off than failing, it was still proposed in 14 of 40.
- A computer seated by `start` with four people did it in 26 of 40 games in round 3, and in all 40 in round 4. Offered a majority on such terms in round 1, it never did.

**2. A computer pays far over its limit for a yes, if the price is split in two.**
- Input: in round 1, ann types `auto`. The sapphire is worth 9 to her. bob types `offer ann you pay 15, you pay 15 if yours passes, i vote yes on yours if i get sapphire`.
- Right: it's dropped. It costs 39 points, and README.md says "up to 25% for a yes that it needs, in jewels and coins". The cheaper `you pay 17, i vote yes on yours if i get sapphire` is dropped.
- Seen: it's signed, and bob gets the sapphire and all 30 of ann's coins. A lone player can do it too: crow drops `you pay 26, i vote yes on yours`, and then signs `you pay 15, you pay 15 if yours passes, i vote yes on yours`.

**3. A computer spends its jewels on voters that it knows must vote no.**
- Input: in round 1, ann signs dan's `i pay 1, i vote no on yours unless i get emerald`, and the same from eve for the diamond. Those are worth 16 and 22 to her. All are ready, and ann types `auto`.
- Right: it courts bob and cat, or gives dan and eve the jewels that free them. README.md says that it gives two cheap jewels "to each unbound voter that it needs".
- Seen: it gives two cheap jewels each to dan and eve, who both get "You signed a deal to vote no." bob and cat get nothing, and it can pass only if both vote yes for that.

**4. A computer buys a no that it doesn't need.**
- Input: in round 2, cat types `auto`, and the computer bids 15 for eve's no. dan types `offer cat you pay 8, i vote no on bob's`, and it signs. eve types `sign cat 1`.
- Right: it buys just one. README.md says that it pays "for each no that it needs", and with four voters, its own no and one more are enough.
- Seen: both deals are signed, for 23 coins.

### For the owner to decide
I saw each of these. They may be deliberate, but could hurt a player.
- **Any line that starts with the word `auto` gives the seat away for good.** That includes `auto off`, and `auto is what you type if you have to go` with the `say` forgotten. Should words after it be refused?
- **One stranger can wipe out every kept game.** Joining, starting and hanging up 1,001 times took 0.3 s, and a lone player who had just been cut off couldn't resume.
- **A thief who types `auto` and leaves may never learn their score,** since a finished game can't be resumed.
- **Five friends lose their game if all their connections close at once,** unless one has typed `auto`.
- **A stranger can join a hideout, type `start` and leave.** Those who were waiting for friends get computers, and a dead seat that nobody can hand over.
- **Talk can still be padded,** which helps it pass for the server's words. Runs of U+2800 and U+3164 look blank, but aren't white space, and are passed on as typed.
- **A computer that inherits a no on its own proposal can miss a sure win.** Three voters had each promised a yes for one jewel, which left it 80 points. It took a chance on 68 instead.
- **Some fair deals are refused.** 15 coins if the fifth proposal passes, and 5 on each of four jewels, gets "That could make eve pay 35 coins", though that proposal has only three jewels.
- **A computer's purse can be tied up for one coin.** It signs `i pay 30, you pay 29`, and then can't pay 2 for a yes.
