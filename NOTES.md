# Notes

## Rules that must always hold
1. Each jewel goes whole to one thief, or is lost for good.
2. My deals never force me to vote both ways.
3. My deals never make me pay more than I have, and no coin is made or destroyed.
4. A signed deal is kept: the promised vote is cast, and the promised coins are paid.
5. Until the end, nobody else sees my values, or a deal that isn't theirs.
6. A rejected proposal costs its author their vote and the gang one jewel, and only a majority accepts one.
7. Nobody can hold up the game by going quiet or leaving.
8. Nobody is offered a vote whose condition names a jewel that everyone knows will be lost by then.
9. The reckoning names just those who played both sides, by the rule in README.md, each with just the right partners.
10. A computer never cheats. Its moves depend only on what a person in its seat would know, and on chance that says nothing of the game's secrets.
11. Every rule above holds with computers too. A computer's values, ballots and deals are secret until the end.
12. Nobody waits for a computer: it always has a legal move, and its dealing always ends, however many deals there are.
13. A seat is handed to a computer only when its own thief asks, and is never handed back.
14. A line with words after `auto`, `quit`, `start` or `ready` changes nothing in a hideout or a game.
15. A computer never proposes a split that gains it nothing, if another would gain it something.
16. However the game ends, no deal that a computer itself agreed to loses it more coins than its price for the votes that the deal brings it.

## Other rules
- Each thief has one vote, so a rejected author can't vote again. They can still deal, and be given jewels. A proposal needs more than half of the votes that are left, so a tie rejects it.
- What a thief "has" is the coins that they start with. Coins that other deals might bring in don't count.
- A deal has two signers: the thief who offers it, and the one it's offered to, who sees it before signing.
- The check on coins and clashing votes may be cautious about later losses. It knows which jewels are lost and which is at stake, and takes each of the others as lost or kept, whichever is worse. So payments that need four jewels and the last proposal count as able to fall due together, though it has only three.
- Ballots are secret until the end. Players see who has voted, and the totals, even where those give a deal away.
- A bound person still has to type their vote, or wait for the clock, since a vote that was cast at once would give the deal away.
- When a vote's time is up, a silent thief casts any vote that they promised. Otherwise the author votes yes, and anyone else no.
- An author who proposes nothing in time is rejected without a vote, and open offers lapse then too.
- An offer's taker is only checked against their other deals when they sign, and only they hear of a refusal. The offer stays open.
- A term is refused if it's about a lost jewel or a failed proposal, or promises a vote that its thief will have lost by then.
- A vote on a later proposal is refused if its condition, "if" or "unless", names the jewel now at stake, or else more jewels than that proposal will have. The five proposals have 7, 6, 5, 4 and 3. A signed deal stands if a jewel that it names comes to be at stake later.
- A payment with no condition is made even if all of the loot is lost. So is one that says "unless".
- A proposal, or a vote's condition, is refused if it names a thief with no jewel after the name, as in "ann and bob ruby". A thief who gets nothing is left out.
- Equal top scores share the win.
- A name or a hideout is 1 to 12 letters, and a thief can't be named by a word that a command could mistake, such as "me", "if" or "ruby", or by "nobody", "nothing" or "the". The default hideout is "den", and a hideout is free again once its game starts.
- In `say` and `tell`, each run of white space is sent as one plain space. That's all of Unicode's, including tabs and CRs. Otherwise, a line with a control character is refused.
- Wherever it's typed, a line such as `AUTO off` gets "auto takes no other words. To talk, begin with say.", and likewise for `quit`, `start` and `ready`. Anything but white space counts as a word.
- A thief who leaves keeps their seat and their deals, and the clock plays for them. A game with no computers is forgotten once all have left, and a finished game can't be resumed.
- A game with computers is kept for five minutes after its last person leaves, even by `quit`, unless its clock ends it sooner. The five minutes start again each time that it's left. At most 1,000 are kept, and the one left longest is forgotten first.
- The fifth to join isn't told about `start`, since no seat is empty. A computer that fills an empty seat has no token, so nobody can resume that seat, or whisper to it.
- `auto` drops each open offer that its thief made or received, before the computer moves. Their signed deals, ready, proposal and ballot stand, and the clock runs on. If they were ready already, the computer makes no opening offers in that round.
- After `auto`, the game counts as one with computers, and a thief who stays to watch hasn't left it. Once computers play all five seats, the game is played to its end at once.
- A watcher's `offer`, `sign`, `drop`, `ready`, `propose`, `vote` or `auto` gets "A computer is playing your seat.", but a line that isn't a whole command, such as `vote maybe`, gets the usual advice.
- The least that a computer takes for a yes is a fifth of the loot that's left when it promises, even for a later proposal. Each deal has to reach that alone. It keeps a deal that its thief signed before `auto`, whatever the price.
- A yes is of no use to a computer if it's on a later proposal, if its jewels alone reach the limit, if it improves on none of the votes that already make its majority, or if its proposal couldn't pass or gain it anything with that yes. A yes's jewels count for what giving them would add to its costs, under its other deals. A deal with several yeses is priced by the one whose jewels cost least.
- To tell whether a deal could lose it coins, a computer supposes that it makes every payment that depends on a jewel, and receives none. So it drops some deals whose payments would cancel out.
- A computer's bid for a no stays open after it has bought enough noes. If that voter then offers the no for less, it still withdraws the bid and signs, since they could otherwise sign the dearer bid.
- What a computer chooses to offer, sign, withdraw or propose can hint at its values and deals, as a person's choices can.
- A thief who is cut off misses the talk, and the reckoning too if the game ends meanwhile. A whisper to them is refused until they resume, and so is one to a thief who is too far behind to be sent it. One can still be lost on a connection that has died without the server knowing.
- Resuming a seat closes its other connection. A wrong token closes the connection that sent it.
- A line has at most 512 bytes, and a deal at most 8 terms. A thief can make 40 deals, counting open offers.
- A client is slowed to 10 lines a second after a burst of 50, and so is each seat in a gang, however many connections take it in turn. A client is dropped if it falls 512 KB behind.
- A client is dropped if it's silent for 10 minutes while it's in no gang, or has sent no line for 30 minutes while its gang's game hasn't begun. Any whole line counts, even a blank or refused one. Nobody is dropped for silence during a game.
