# Notes

## Open questions about the spec
- **What is "a vote" that a rejected author loses?** Here each thief has one, so the author can't vote again. They can still deal, and be given jewels. A proposal needs more than half of the votes that are left, so a tie rejects it.
- **What does a thief "have"?** Here it's the coins that they start with. Coins that other deals might bring in don't count.
- **May a deal that can't really go wrong be refused?** Here, rarely, yes. Who gets each jewel, and whose proposal passes, are weighed as separate questions. So "if ann gets opal" and "if bob passes" count as able to happen together, even when the opal would be lost before bob's turn.
- **Who are a deal's "signers"?** Here there are two: the thief who offers it, and the one it's offered to, who sees it before signing.
- **What is "playing both sides"?** Here it's having signed deals, by the time of a vote, with both a thief who voted for the proposal and one who voted against it.

## Rules that must always hold
1. Each jewel goes whole to one thief, or is lost for good.
2. My deals never force me to vote both ways.
3. My deals never make me pay more than I have, and no coin is made or destroyed.
4. A signed deal is kept: the promised vote is cast, and the promised coins are paid.
5. Until the end, nobody else sees my values, or a deal that isn't theirs.
6. A rejected proposal costs its author their vote and the gang one jewel, and only a majority accepts one.
7. Nobody can hold up the game by going quiet or leaving.

## Other rules
