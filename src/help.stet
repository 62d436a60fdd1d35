// The fixed texts that teach the game.
import ./payment { purse }

pub const welcome = """
  FIVE THIEVES, SEVEN JEWELS
  Take turns proposing how to divide the loot. Only you know what each jewel is worth to you.
  A failed proposal costs its author their vote, and the gang a jewel. So buy votes, or sell
  yours, in private deals. You start with {purse} coins, and the most in jewels plus coins wins.
  Type join NAME to play, or help to see the commands.
  To play alone, join and then type start, and computers take the other seats.
  """

pub const commands = """
  Commands:
    join NAME [HIDEOUT]   wait for a gang of five; friends can agree on a hideout
    start                 play now, even alone: computers fill the empty seats
    say MESSAGE           talk to the gang
    tell NAME MESSAGE     whisper to one thief
    look                  see how the game stands
    offer NAME TERMS      offer a private deal; see help deals
    sign NAME NUMBER      sign an offer
    drop NAME NUMBER      decline an offer, or withdraw your own
    deals                 list your deals and open offers
    ready                 say that you've finished bargaining for this round
    propose SPLIT         divide the loot, as in: propose me ruby opal, bob pearl, ...
    vote yes, vote no     cast your secret ballot
    auto                  have a computer play your seat for the rest of the game
    resume TOKEN          take your seat back after you were cut off
    help, quit
  """

pub const deals = """
  A deal is private to its two signers, and the server enforces it. For example:
    offer bob i pay 5 if i get ruby, you vote yes on mine if you get opal
  Put commas between its terms. Each is a payment to the other signer, or a vote:
    i pay 5
    you pay 5 if cat gets ruby
    i pay 5 if cat's passes
    you vote yes on cat's
    i vote yes on cat's if i get ruby and opal and you get pearl
  "unless" can stand for "if". Coins are paid when the game ends.
  A deal is refused if it could make you vote both ways, or pay more than your {purse} coins.
  Your open offers count toward that too. They lapse when a proposal is made.
  """
