// Parses a line into a request. Commands and names may be typed in either case.
import ./refusal { Refusal }
import ./words { Name }

pub type Request = sign_in(SignIn) | ruling(Ruling) | map | quit

pub type SignIn = join(name: Name) | resume(name: Name, key: Text) | referee(key: Text)

pub type Ruling = start | pause | step | end

pub fn parse(line: [u8]) -> Request {
  text = line.utf8() else fail Refusal.unknown
  (verb, rest) = first_word(text)
  match (verb.lower_ascii()[..], rest.words().list()[..]) {
    ("join", [name]) => :sign_in(:join(parse_name(name)))
    ("resume", [name, key]) => :sign_in(:resume(parse_name(name), key))
    ("referee", [key]) => :sign_in(:referee(key))
    ("start", []) => :ruling(:start)
    ("pause", []) => :ruling(:pause)
    ("step", []) => :ruling(:step)
    ("end", []) => :ruling(:end)
    ("map", []) => :map
    ("quit", []) => :quit
    else => fail Refusal.unknown
  }
}

// Returns the first word, and what follows it.
fn first_word(text: Str) -> (Str, Str) {
  (word, rest) = text.trim().cut(' ')
  (word, (rest else "").trim())
}

fn parse_name(word: Str) -> Name { Name.of(word.lower_ascii()) else fail Refusal.bad_name }
