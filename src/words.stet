// The text that players choose. Other people's terminals show it, so its types rule out anything
// that could pass for a line from the relay.

const max_name_size = 20
const max_words_size = 500

// The name of a player or a company.
pub type Name = Text where is_name(it)

// A town's name keeps its capitals.
pub type TownName = Text where is_name(it.lower_ascii())

// What a player says or writes.
pub type Words = Text where is_words(it)

fn is_words(text: Str) -> Bool {
  1 <= text.size <= max_words_size and not text.char_list().any(c => c.is_unsafe_to_print())
}

fn is_name(text: Str) -> Bool {
  1 <= text.size <= max_name_size and text.bytes.all(c => c is 'a'..='z' | '0'..='9' | '-')
}
