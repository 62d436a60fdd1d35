// The fixed texts that teach the game.

pub const welcome = """
  FIVE THIEVES, SEVEN JEWELS
  Type join NAME to play, or help to see the commands.
  """

pub const commands = """
  Commands:
    join NAME [HIDEOUT]   wait for a gang of five; friends can agree on a hideout
    say MESSAGE           talk to the gang
    tell NAME MESSAGE     whisper to one thief
    help, quit
  """
