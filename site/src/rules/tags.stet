// The tag, or index, by which the machine tells one sample's reads from another's. It's either a
// sequence, such as ATTACTCG+TATAGCCT, or a kit's name for one, such as UDI-017.

// Anything shorter is taken for a name, even if it's spelled with A, C, G and T.
const shortest_sequence = 4

// Software that sorts reads usually forgives one misread letter, so two tags need three
// differences to be safe from each other.
const safe_differences = 3

pub const tag_rule = "A tag is made of the letters A to Z and digits, with + or - between parts."

// `letters` is what's compared, so that "acgt-ttga" and "ACGT+TTGA" are the same tag.
pub type Tag { pub readonly spelling: Text, pub readonly letters: List<u8>, is_sequence: Bool }
  claim @letters == letters_of(@spelling)

fn letters_of(spelling: Str) -> List<u8> {
  spelling.bytes.upper_ascii().filter(byte => byte is 'A'..='Z' | '0'..='9')
}

// Other alphabets are refused, since a Cyrillic "А" would pass for a different tag than "A".
fn is_allowed(byte: u8) -> Bool {
  byte is 'A'..='Z' | 'a'..='z' | '0'..='9' | '+' | '-' | '_' | '.' | '/' | ' '
}

pub fn Tag.parse(typed: Str) -> Tag? {
  spelling = typed.trim()
  letters = letters_of(spelling)
  if letters.is_empty() or not spelling.bytes.all(is_allowed) { return none }
  is_sequence = letters.size >= shortest_sequence and letters.all(it => it is 'A' | 'C' | 'G' | 'T')
  Tag { spelling, letters, is_sequence }
}

// Whether the machine couldn't tell the two apart. That includes a sequence that's just the start
// of another, as a single index is of a pair that begins with it.
pub fn Tag.clashes_with(self, other: Tag) -> Bool {
  claim if @letters == other.letters { result }
  claim if result {
    @letters.starts_with(other.letters) or other.letters.starts_with(@letters)
  }

  if @is_sequence and other.is_sequence {
    @letters.starts_with(other.letters) or other.letters.starts_with(@letters)
  } else {
    @letters == other.letters
  }
}

// Whether a misread letter or two could turn one sequence into the other.
pub fn Tag.is_close_to(self, other: Tag) -> Bool {
  if not (@is_sequence and other.is_sequence) { return false }
  var differences = 0
  for at in 0..min(@letters.size, other.letters.size) {
    if @letters[at] != other.letters[at] { differences += 1 }
    if differences >= safe_differences { return false }
  }

  true
}

// A tag is saved as it was spelled.
pub Tag is StandIn {
  fn stand_in(self) -> Text { @spelling }

  fn from_stand_in(take spelling: Text) -> Tag? { Tag.parse(spelling) }
}
