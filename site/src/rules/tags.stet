// The tag, or index, by which the machine tells one sample's reads from another's. It's either a
// sequence, such as ATTACTCG+TATAGCCT, or a kit's name for one, such as UDI-017.

part proofs/tags

// Anything shorter is taken for a name, even if it's spelled with A, C, G and T.
const shortest_sequence = 4

// No kit's index is shorter than this, and no kit's name has so many of A, C, G and T in a row.
const shortest_index = 6

// Software that sorts reads usually forgives one misread letter, so two tags need three
// differences to be safe from each other.
const safe_differences = 3

pub const tag_rule =
  "A tag is a kit's name, in A to Z and digits, or a sequence alone, with a + between its indexes."

// `letters` is what's compared, so that "acgt-ttga" and "ACGT+TTGA" are the same tag. The machine
// reads a pair's two indexes separately, so those letters are also kept as `first` and `second`.
// A single index has an empty `second`. `name` is the same tag, taken as a kit's name.
pub type Tag {
  pub readonly spelling: Text,
  pub readonly letters: List<u8>,
  first: List<u8>,
  second: List<u8>,
  is_sequence: Bool,
  name: KitName,
}
  claim @letters == letters_of(@spelling) and @letters == @first + @second
  claim @name == kit_name(@spelling)
  claim @is_sequence == (@letters.size >= 4 and @letters.all(it => it is 'A' | 'C' | 'G' | 'T'))

// What one typed character counts for: a capital, a digit or nothing.
spec fn counted(byte: u8) -> [u8] {
  match byte {
    'A'..='Z' | '0'..='9' => [byte]
    'a'..='z' => [byte - 'a' + 'A']
    else => []
  }
}

fn letters_of(spelling: [u8]) -> List<u8> {
  claim result == spelling.flat_map(counted)

  spelling.upper_ascii().filter(byte => byte is 'A'..='Z' | '0'..='9')
}

fn is_mark(byte: u8) -> Bool { byte is '+' | '-' | '_' | '.' | '/' | ' ' }

// Where the first index ends: at a plus, or failing that at any other mark that follows a letter.
fn divider_in(spelling: [u8]) -> Size {
  start = spelling.find_where(byte => not is_mark(byte)) else return spelling.size
  rest = spelling[start..]
  start + (rest.find('+') else rest.find_where(is_mark) else rest.size)
}

// Other alphabets are refused, since a Cyrillic "А" would pass for a different tag than "A".
fn is_allowed(byte: u8) -> Bool { byte is 'A'..='Z' | 'a'..='z' | '0'..='9' or is_mark(byte) }

// Reads a tag that's being entered.
pub fn Tag.parse(typed: Str) -> Tag? {
  claim result == if read_tag(typed) is some(tag) and tag.is_clear() { tag } else { none }

  tag = try read_tag(typed)
  if tag.is_clear() { tag } else { none }
}

// Whether it's certain which indexes it stands for, if it has any. Otherwise it could be pooled
// with the same ones, as "ATTACTCG+N/A" could if it were taken for a name.
pub fn Tag.is_clear(self) -> Bool {
  if @letters
      .split_where(it => it is not 'A' | 'C' | 'G' | 'T')
      .all(it => it.size < shortest_index) {
    return true
  }

  if not @is_sequence { return false }
  if @spelling.bytes.get(divider_in(@spelling)) == '+' and not @second.is_empty() {
    return @spelling.bytes.count(it => it == '+') == 1
  }

  // Any other mark might only be there to make one index easier to read.
  groups = @spelling.bytes.split_where(is_mark).count(it => not it.is_empty())
  groups == 1 or (groups == 2 and min(@first.size, @second.size) >= shortest_index)
}

fn read_tag(typed: Str) -> Tag? {
  claim (result is none)
    == (letters_of(typed.trim()).is_empty() or not typed.trim().bytes.all(is_allowed))
  claim if result is some(tag) { tag.spelling == typed.trim() }

  spelling = typed.trim()
  letters = letters_of(spelling)
  if letters.is_empty() or not spelling.bytes.all(is_allowed) { return none }
  is_sequence = letters.size >= shortest_sequence and letters.all(it => it is 'A' | 'C' | 'G' | 'T')
  divider = divider_in(spelling)
  first = letters_of(spelling.bytes[..divider])
  second = letters_of(spelling.bytes[divider..])
  Tag { spelling, letters, first, second, is_sequence, name: kit_name(spelling) }
}

// A kit's name, or half of one, in the two forms that are compared.
data Label { letters: List<u8>, pieces: List<List<u8>> }

// A name is divided at its first plus. With no plus, or nothing after it, there's no `second`.
data KitName { whole: Label, first: Label, second: Label? }

// Its letters and numbers, in order, so "udi 01-7" gives UDI, 1 and 7.
fn pieces_of(spelling: [u8]) -> List<List<u8>> {
  spelling.chunks_by(it => it.is_digit()).map(piece_of).filter(it => not it.is_empty())
}

// A number loses the zeros in front of it. It's kept as digits, since it may be of any length.
fn piece_of(run: [u8]) -> List<u8> {
  start = run.find_where(it => it != '0') else return ['0']
  letters_of(run[start..])
}

fn label_of(spelling: [u8]) -> Label {
  Label { letters: letters_of(spelling), pieces: pieces_of(spelling) }
}

fn kit_name(spelling: [u8]) -> KitName {
  (before, after) = spelling.cut('+')
  second = label_of(after else [])
  KitName {
    whole: label_of(spelling),
    first: label_of(before),
    second: if second.letters.is_empty() { none } else { second },
  }
}

fn Label.matches(self, other: Label) -> Bool {
  @letters == other.letters or @pieces == other.pieces
}

fn KitName.clashes_with(self, other: KitName) -> Bool {
  if @whole.matches(other.whole) { return true }
  if not @first.matches(other.first) { return false }
  if @second is some(own) and other.second is some(theirs) { own.matches(theirs) } else { true }
}

spec fn are_alike(a: [u8], b: [u8]) -> Bool {
  letters_of(a) == letters_of(b) or pieces_of(a) == pieces_of(b)
}

// They're alike as a whole, or in each half that both of them have.
spec fn names_agree(a: [u8], b: [u8]) -> Bool {
  (a_first, a_second) = (a.cut('+').0, a.cut('+').1 else [])
  (b_first, b_second) = (b.cut('+').0, b.cut('+').1 else [])
  is_either_single = letters_of(a_second).is_empty() or letters_of(b_second).is_empty()
  are_alike(a, b)
    or (are_alike(a_first, b_first) and (is_either_single or are_alike(a_second, b_second)))
}

// No letter tells the two apart, as far as the shorter one goes.
spec fn agree(a: [u8], b: [u8]) -> Bool {
  every at in 0..min(a.size, b.size) { a[at] == b[at] }
}

fn one_starts_other(a: [u8], b: [u8]) -> Bool {
  claim result == agree(a, b)

  a.starts_with(b) or b.starts_with(a)
}

// Whether the machine couldn't tell the two apart. It compares each index only as far as the
// shorter one goes, so a single index also clashes with a pair that begins with it.
//
// A saved Roster is checked by this as it's read. If it's to find more clashes, give Roster a new
// version, and keep today's rule for the old one, as the two functions below are kept.
pub fn Tag.clashes_with(self, other: Tag) -> Bool {
  spec indexes_agree = agree(@first, other.first) and agree(@second, other.second)
  claim if @letters == other.letters { result }
  claim result
    == if @is_sequence and other.is_sequence {
      indexes_agree or agree(@letters, other.letters)
    } else {
      names_agree(@spelling, other.spelling)
    }

  if @is_sequence and other.is_sequence {
    @clashes_by_letters(other)
  } else {
    @name.clashes_with(other.name)
  }
}

// This is the whole rule for sequences, but misses a name that's written in two ways.
//
// Don't change what it answers: it's also the rule that a saved RosterV2 is checked by. One more
// clash could make a pool that someone has saved unreadable.
pub fn Tag.clashes_by_letters(self, other: Tag) -> Bool {
  @clashes_when_joined(other)
    or (@is_sequence
      and other.is_sequence
      and one_starts_other(@first, other.first)
      and one_starts_other(@second, other.second))
}

// This ignores where a pair is divided, since that may have been typed in the wrong place.
//
// Don't change what it answers: it's also the rule that a saved RosterV1 is checked by, and part of
// RosterV2's. One more clash could make a pool that someone has saved unreadable.
pub fn Tag.clashes_when_joined(self, other: Tag) -> Bool {
  if @is_sequence and other.is_sequence {
    one_starts_other(@letters, other.letters)
  } else {
    @letters == other.letters
  }
}

spec fn mismatches(a: [u8], b: [u8]) -> Int {
  range_list(0, min(a.size, b.size)).count(at => a[at] != b[at])
}

// Whether a misread letter or two could turn one sequence into the other.
pub fn Tag.is_close_to(self, other: Tag) -> Bool {
  claim result
    == (@is_sequence
      and other.is_sequence
      and (mismatches(@first, other.first) + mismatches(@second, other.second) <= 2
        or mismatches(@letters, other.letters) <= 2))

  if not (@is_sequence and other.is_sequence) { return false }
  in_first = differences(@first, other.first)

  // The letters start with the first index, so this settles both ways of comparing them.
  proof longer_has_no_fewer(@first, other.first, @letters, other.letters)
  if in_first >= safe_differences { return false }
  in_first + differences(@second, other.second) < safe_differences
    or differences(@letters, other.letters) < safe_differences
}

// It stops counting once there are enough to be safe.
fn differences(a: [u8], b: [u8]) -> Int {
  claim result == min(mismatches(a, b), safe_differences)

  var count = 0
  for at in 0..min(a.size, b.size) {
    invariant count == range_list(0, at).count(i => a[i] != b[i]) and count < safe_differences

    if a[at] != b[at] { count += 1 }
    if count >= safe_differences { break }
  }

  count
}

// A tag is saved as it was spelled. One that isn't clear is still read, and gets a warning, since
// refusing it would make its whole pool unreadable.
pub Tag is StandIn {
  fn stand_in(self) -> Text { @spelling }

  fn from_stand_in(take spelling: Text) -> Tag? { read_tag(spelling) }
}
