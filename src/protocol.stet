// Parses a line into a request. Commands and names may be typed in either case.
import ./help
import ./refusal { Refusal }
import ./words { Name, Words }

const space_or_tab = ascii_set(" \t")

pub type Request =
  | sign_in(SignIn)
  | query(Query)
  | order(Order)
  | ruling(Ruling)
  | replay(player: Name?)
  | rekey(player: Name)
  | quit

pub type SignIn =
  | join(name: Name, company: Name)
  | resume(name: Name, key: Text)
  | referee(key: List<u8>)

pub type Query = help | map | who | look | riders

pub type Order =
  | march(town: Text, is_secret: Bool)
  | halt
  | patrol
  | say(Words)
  | note(Words)
  | send(to: Name, words: Words)
  | ask(to: Name, words: Words)
  | answer(to: Name, words: Words)

pub type Ruling = start | pause | step | dismiss(player: Name) | end

pub fn parse(line: [u8]) -> Request {
  (verb, rest) = first_word(line)

  // A word that isn't UTF-8 is no command, name or key, so it's refused as any wrong one is.
  match (verb.utf8_lossy().lower_ascii()[..], rest.utf8_lossy().words().list()[..]) {
    ("join", [name, company]) => :sign_in(:join(parse_name(name), parse_name(company)))
    ("resume", [name, key]) => :sign_in(:resume(parse_name(name), key))
    ("referee", _) => :sign_in(:referee(parse_key(rest)))
    ("start", []) => :ruling(:start)
    ("pause", []) => :ruling(:pause)
    ("step", []) => :ruling(:step)
    ("dismiss", [player]) => :ruling(:dismiss(parse_name(player)))
    ("rekey", [player]) => :rekey(parse_name(player))
    ("end", []) => :ruling(:end)
    ("help" | "", []) => :query(:help)
    ("map", []) => :query(:map)
    ("who", []) => :query(:who)
    ("look", []) => :query(:look)
    ("riders", []) => :query(:riders)
    ("march", [town]) => :order(:march(town, is_secret: false))
    ("sneak", [town]) => :order(:march(town, is_secret: true))
    ("halt", []) => :order(:halt)
    ("patrol", []) => :order(:patrol)
    ("say", _) => :order(:say(parse_words(rest)))
    ("send", [to, ..]) => :order(:send(parse_name(to), parse_words(first_word(rest).1)))
    ("ask", [to, ..]) => :order(:ask(parse_name(to), parse_words(first_word(rest).1)))
    ("answer", [to, ..]) => :order(:answer(parse_name(to), parse_words(first_word(rest).1)))
    ("note", _) => :order(:note(parse_words(rest)))
    ("replay", []) => :replay(none)
    ("replay", [player]) => :replay(parse_name(player))
    ("quit", []) => :quit
    (word, _) if help.is_command(word) => fail Refusal.usage
    else => fail Refusal.unknown
  }
}

// Returns the first word, and all that follows it.
fn first_word(text: [u8]) -> ([u8], [u8]) {
  word = text.words().first() else return ("", "")
  (word, text.trim_start()[word.size..])
}

fn parse_name(word: Str) -> Name { Name.of(word.lower_ascii()) else fail Refusal.bad_name }

// The referee's key is compared exactly, so it isn't read as words.
fn parse_key(bytes: [u8]) -> List<u8> {
  key = bytes.trim_chars(space_or_tab)
  if key.is_empty() { fail Refusal.usage }
  key
}

fn parse_words(bytes: [u8]) -> Words {
  text = bytes.trim().utf8() else fail Refusal.bad_words
  Words.of(text) else fail Refusal.bad_words
}
