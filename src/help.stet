// The fixed texts that teach the game.

pub const welcome = """
  FIVE THIEVES, SEVEN JEWELS
  Type join NAME to play, or help to see the commands.
  """

pub const commands = """
  Commands:
    join NAME [HIDEOUT]   wait for a gang of five; friends can agree on a hideout
    say MESSAGE           talk to the gang
    tell NAME MESSAGE     whisper to one thief
    look                  see how the game stands
    ready                 say that you've finished bargaining for this round
    propose SPLIT         divide the loot, as in: propose me ruby opal, bob pearl, ...
    vote yes, vote no     cast your secret ballot
    help, quit
  """
