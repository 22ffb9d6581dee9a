// How a picked boundary starts.

// This leaves room for digits in the 70 characters that a multipart boundary may have.
const max_prefix_size = 40

// A boundary that's made of these needs no quotes in a header.
const prefix_characters = ascii_set_where(c => c is 'a'..='z' | 'A'..='Z' | '0'..='9' | '-' | '_')

// A prefix is checked as it's built, so the calls that take one have no failure to add for it.
pub type Prefix { pub readonly word: Text }
  claim is_prefix(@word)

pub const default_prefix = Prefix { word: "Boundary" }

pub data BadPrefix {}

BadPrefix is Shown {
  fn text(self) -> Text {
    "a prefix has to be 1 to {max_prefix_size} characters, each an ASCII letter, a digit, - or _"
  }
}

pub fn Prefix.new(word: Str) -> Prefix fails BadPrefix {
  claim succeeds == is_prefix(word)
  claim if succeeds { result.word == word }

  if not (1 <= word.size <= max_prefix_size) { fail BadPrefix {} }
  if not word.bytes.all(byte => prefix_characters.has(byte)) { fail BadPrefix {} }
  Prefix { word }
}

pub spec fn is_prefix(word: [u8]) -> Bool {
  1 <= word.size <= 40 and every byte in word {
    byte.is_letter() or byte.is_digit() or byte == '-' or byte == '_'
  }
}
