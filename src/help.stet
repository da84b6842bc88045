// The commands, as `help` lists them.

const commands = """
  join NAME COMPANY   lead a new column, before the game begins
  resume NAME KEY     come back to your column
  map                 the towns, the roads and where each company starts
  who                 the players in each company
  look                where you are, and your latest news of everyone else
  say WORDS           talk to everyone in your town
  send NAME WORDS     give a dispatch to a rider, who covers three leagues an hour
  ask NAME WORDS      send a rider who waits four hours for an answer, and then comes back to you
  answer NAME WORDS   give an answer to NAME's rider, who is waiting with your column
  riders              your dispatches, when each is due, and when an ask's rider should be back
  march TOWN          go a league an hour, leaving word at each inn for friend and rival alike
  sneak TOWN          go without leaving word, so that riders may lose you
  halt                stop where you are
  patrol              stop where you are, and capture rivals' riders who come this way
  note WORDS          write down what you're thinking, for the replay
  replay [NAME]       once the game is over, each move and what its player believed
  quit                hang up, while your column carries on
  referee KEY         sign in as the referee, who sees everything and alone can use the rest
  start               begin the game, or restart its clock
  pause               stop the clock
  step                play one turn while the clock is stopped
  dismiss NAME        remove a player, before the game begins
  rekey NAME          replace a player's key
  end                 end the game for good
  """

pub fn lines() -> List<Text> { commands.lines().map(line => copy line) }

pub fn is_command(word: Str) -> Bool {
  word == "help" or commands.lines().any(line => line.cut(' ').0 == word)
}
