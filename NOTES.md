# Notes

## Rules that must always hold
1. Each jewel goes whole to one thief, or is lost for good.
2. My deals never force me to vote both ways.
3. My deals never make me pay more than I have, and no coin is made or destroyed.
4. A signed deal is kept: the promised vote is cast, and the promised coins are paid.
5. Until the end, nobody else sees my values, or a deal that isn't theirs.
6. A rejected proposal costs its author their vote and the gang one jewel, and only a majority accepts one.
7. Nobody can hold up the game by going quiet or leaving.
8. Nobody is offered a vote whose condition names a jewel that everyone knows will be lost by then.
9. The reckoning names just those who played both sides, by the rule in README.md, each with just the right partners.
10. A computer never cheats. Its moves depend only on what a person in its seat would know, and on chance that says nothing of the game's secrets.
11. Every rule above holds with computers too. A computer's values, ballots and deals are secret until the end.
12. Nobody waits for a computer: it always has a legal move, and its dealing always ends, however many deals there are.
13. A seat is handed to a computer only when its own thief asks, and is never handed back.
14. A line with words after `auto`, `quit`, `start` or `ready` changes nothing in a hideout or a game.
15. A computer never proposes a split that gains it nothing, if another would gain it something.
16. However the game ends, no deal that a computer itself agreed to loses it more coins than its price for the votes that the deal brings it.

## Other rules
These are the ones that neither SPEC.md nor README.md gives.

### Deals
- Coins that other deals might bring in don't count toward what a thief can pay.
- The check on coins and clashing votes may refuse a fair deal. It knows which jewels are lost and which is at stake, and takes each of the others as lost or kept, whichever is worse. So payments that need four jewels and the last proposal count as able to fall due together, though it has only three.
- An offer's taker is only checked against their other deals when they sign, and only they hear of a refusal. The offer stays open.
- A term is refused if it's about a lost jewel or a failed proposal, or promises a vote that its thief will have lost by then. So is a vote on a later proposal whose condition, "if" or "unless", names the jewel now at stake, or more jewels than that proposal will have.
- A payment with no condition is made even if all of the loot is lost. So is one that says "unless".

### Proposals and votes
- A proposal, or a vote's condition, is refused if it names a thief with no jewel after the name, as in "ann and bob ruby". A thief who gets nothing is left out.
- An author who proposes nothing in time is rejected without a vote, and open offers lapse then too. Any rejected author can still deal, and be given jewels.
- A bound person still has to type their vote, since one that was cast at once would give the deal away. When the time is up, a silent thief casts any vote that they promised.

### Computers
- The fifth to join isn't told about `start`. Nobody can resume a seat that `start` filled, or whisper to it.
- If a thief was ready before `auto`, their computer makes no opening offers in that round.
- A computer prices its yes by the loot that's left when it promises, even for a later proposal. Each deal has to reach that price alone.
- A yes is of no use to a computer if it's on a later proposal, if its jewels alone reach the limit, if it improves on none of the votes that already make its majority, or if its proposal couldn't pass or gain it anything with that yes. A yes's jewels count for what giving them would add to its costs, under its other deals. A deal with several yeses is priced by the one whose jewels cost least.
- To tell whether a deal could lose it coins, a computer supposes that it makes every payment that depends on a jewel, and receives none. So it drops some deals whose payments would cancel out.
- A computer signs a no that undercuts its open bid even if it has enough noes by then, since the voter could otherwise sign the dearer bid.

### What players type
- A name or a hideout is 1 to 12 letters, and a thief can't be named by a word that a command could mistake, such as "me", "if" or "ruby", or by "nobody", "nothing" or "the". The default hideout is "den", and a hideout is free again once its game starts.
- In `say` and `tell`, each run of white space is sent as one plain space. That's all of Unicode's, including tabs and CRs. Otherwise, a line with a control character is refused.
- A line is read in the same way wherever it's typed, and anything but white space counts as a word. So a watcher's `vote maybe` or `AUTO off` gets the usual advice, and only a whole command that they can't give gets "A computer is playing your seat."
- A line has at most 512 bytes, and a deal at most 8 terms. A thief can make 40 deals, counting open offers.

### Connections
- A thief who is cut off misses the talk, and the reckoning too if the game ends meanwhile, since a finished game can't be resumed. A whisper to them is refused until they resume, and so is one to a thief who is too far behind to be sent it. One can still be lost on a connection that has died without the server knowing.
- Resuming a seat closes its other connection. A wrong token closes the connection that sent it.
- A deserted game's five minutes start each time that its last person or watcher leaves, even by `quit`, and its clock may end it sooner. At most 1,000 are kept, and the one left longest is forgotten first.
- A client is slowed to 10 lines a second after a burst of 50, and so is each seat in a gang, however many connections take it in turn. A client is dropped if it falls 512 KB behind.
- A client is dropped if it's silent for 10 minutes while it's in no gang, or has sent no line for 30 minutes while its gang's game hasn't begun. Any whole line counts, even a blank or refused one. Nobody is dropped for silence during a game.
