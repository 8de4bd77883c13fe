// The names that clients choose.

// Identifies a circuit, a player, a grade or a tournament. There are no capitals, so that one
// player can't have two spellings.
pub type Name = Text where is_name(it)

fn is_name(text: Str) -> Bool {
  1 <= text.size <= 40 and text.bytes.all(c => c is 'a'..='z' | '0'..='9' | '-')
}
