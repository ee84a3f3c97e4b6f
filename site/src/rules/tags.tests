import random
import sim
import ./fixtures { tag }

test "case, spaces and punctuation don't make a different tag" {
  expect tag("ATTACTCG+TATAGCCT").clashes_with(tag(" attactcg-tatagcct "))
  expect tag("UDI-017").clashes_with(tag("udi 017"))
  expect not tag("UDI-017").clashes_with(tag("UDI-018"))
}

test "a sequence clashes with one that it's the start of, but a name doesn't" {
  expect tag("ATTACTCG").clashes_with(tag("ATTACTCG+TATAGCCT"))
  expect tag("ATTACTCG").clashes_with(tag("ATTACT"))
  expect not tag("ATTACTCG+TATAGCCT").clashes_with(tag("ATTACTCG+ATAGAGGC"))
  expect not tag("A1").clashes_with(tag("A12"))
  expect not tag("A").clashes_with(tag("ATTACTCG"))
}

test "only a name's first plus divides it, and a pair with nothing after that is a single name" {
  expect tag("A1+B1+C1").clashes_with(tag("A01")) and tag("A1+B1+C1").clashes_with(tag("A1+B01-C1"))
  expect not tag("A1+B1+C1").clashes_with(tag("A1+B1"))
  expect tag("D701+").clashes_with(tag("D701+D501"))
  expect not tag("+D501").clashes_with(tag("+D502")) and not tag("+D501").clashes_with(tag("D701"))
}

test "a name clashes with a sequence only if it's written the same up to a plus" {
  expect tag("ACGT+D501").clashes_with(tag("ACGT")) and tag("ACG").clashes_with(tag("ACG+TTA"))
  expect not tag("ACGT+D501").clashes_with(tag("ACGTA"))
}

test "a tag needs a letter or a digit, and no other alphabet" {
  expect Tag.parse(each("", "  ", "+-", "\u{410}TTACTCG", "A,B")) is none
}

test "sequences are close when fewer than three letters differ" {
  expect tag("AAAAAAAA").is_close_to(tag("AAAAAACC"))
  expect not tag("AAAAAAAA").is_close_to(tag("CAAAAACC"))
  expect not tag("UDI-017").is_close_to(tag("UDI-018"))
}

test "a pair is compared one index at a time, whatever divides it" {
  mark = each("+", "-", "_", "/", ".", " ", " + ")
  short = tag("ATTACTCG{mark}TATAGCCT")
  for longer in ["ATTACTCGAT+TATAGCCTGT", "ATTACTCGAT+TATAGC", "ATTACTCGAT"] {
    expect short.clashes_with(tag(longer)) and tag(longer).clashes_with(short)
  }

  expect not short.clashes_with(tag("ATTACTCGAT+ATAGAGGCGT"))
  expect not short.clashes_with(tag("TCCGGAGAAT+TATAGCCTGT"))
}

test "a stray mark doesn't hide a clash, or make one" {
  expect tag("ATTA CTCG+TATA GCCT").clashes_with(tag("ATTACTCGAT+TATAGCCTGT"))
  expect tag("-ATTACTCG-TATAGCCT").clashes_with(tag("ATTACTCGAT+TATAGCCTGT"))
  expect tag("ATTACTC+GTATAGCCT").clashes_with(tag("ATTACTCG+TATAGCCT"))
  expect not tag("+ATTACTCG").clashes_with(tag("TCCGGAGA"))
}

test "pairs of different lengths are close if their indexes are" {
  expect tag("ATTACTCG+TATAGCCT").is_close_to(tag("ATTACTCAAT+TATAGCCAGT"))
  expect not tag("ATTACTCG+TATAGCCT").is_close_to(tag("ATTACTCAAT+TATAGCGAGT"))
  expect tag("ATTACTCG+TATAGCCT").is_close_to(tag("ATTACTC+GTATAGCCA"))
}

// Whether both would be taken as tags, and be let into one pool.
fn can_share(one: Str, other: Str) -> Bool {
  Tag.parse(one) is some(a) and Tag.parse(other) is some(b) and not a.clashes_with(b)
}

test "no way of writing a sequence lets it share a pool with itself" {
  expect not can_share("ATTACTCG+N/A", "ATTACTCG")
  expect not can_share("D701-ATTACTCG", "ATTACTCG")
  expect not can_share("ATTACTCGNNNNNNNNN+TATAGCCT", "ATTACTCG+TATAGCCT")
  expect not can_share("ATTA CTCG-TATA GCCT", "ATTACTCGAT+TATAGCCTGT")
  expect not can_share("ATTA CTCG", "ATTACT+TATAGC")
  expect not can_share("ATTACT-TATAGC+", "ATTACTCG")
}

test "a kit's name is taken, even with some of a sequence's letters" {
  expect Tag.parse(each("UDI-017", "TAG-A", "GATC 12", "SI-GA-A1", "D701+D501")) is not none
}

type Base = a | c | g | t
type IndexLength = Int where 6 <= it <= 10

// A tag as the machine reads it. A kit has from 6 to 10 of each index's letters.
data Indexes { first: [Base; 10], second: [Base; 10] }

// How one sample's tag is written down. A single index has no `second`.
data Writing { first: IndexLength, second: IndexLength?, group: IndexLength }

fn index_text(bases: [Base], length: IndexLength, group: Int, gap: Str) -> Text {
  bases[..length].chunks(group).map(run => run.map(it => it.name).join("")).join(gap).upper_ascii()
}

fn bare(indexes: Indexes, writing: Writing, divider: Str, group: Int = 10, gap: Str = "") -> Text {
  first = index_text(indexes.first, writing.first, group, gap)
  length = writing.second else return first
  "{first}{divider}{index_text(indexes.second, length, group, gap)}"
}

// The ways that people and other programs write the same indexes.
fn spellings(indexes: Indexes, writing: Writing) -> List<Text> {
  var all = List<Text>()
  for divider in ["+", "-", " "] {
    plain = bare(indexes, writing, divider)
    all.append([plain, plain.lower_ascii(), "+{plain}", "{plain}+", "D701{divider}{plain}"])
    for extra in ["N/A", "none", "1", "NNNNNNNN"] { all.push("{plain}{divider}{extra}") }
    for gap in [" ", "-"] {
      all.push(bare(indexes, writing, divider, writing.group - 3, gap))
    }
  }

  all
}

test "tags with the same indexes never share a pool, however they're written" (
  indexes: Indexes,
  one: Writing,
  other: Writing,
) {
  for a in spellings(indexes, one) {
    for b in spellings(indexes, other) { expect (a, b, can_share(a, b)) == (a, b, false) }
  }
}

test "plainly written tags share a pool if a letter of either index differs" (
  indexes: Indexes,
  one: Writing,
  other: Writing,
) {
  var changed = copy indexes
  edit index = if one.second is none or other.second is none or Sim.below(2) == 0 {
    changed.first
  } else {
    changed.second
  }

  at = Sim.below(6)
  index[at] = if index[at] == :a { :c } else { :a }

  // Indexes of different lengths may still join up as the same letters, which counts as a clash.
  (a, b) = (bare(indexes, one, ""), bare(changed, other, ""))
  are_apart = not a.starts_with(b) and not b.starts_with(a)
  for divider in ["+", "-", " ", " + "] {
    expect can_share(bare(indexes, one, divider), bare(changed, other, divider)) == are_apart
  }
}

// A kit's name, or half of one. `pieces` are the letters and numbers that it stands for, `bare` is
// those with any zeros that were put in front, and `typed` has marks and small letters too.
data Drawn { pieces: List<Text> = [], bare: Text = "", typed: Text = "" }

// There are few of these, so that labels often match or nearly do. One is too long for an Int.
const label_pieces: List<Text> = ["D", "U", "0", "1", "10", "11", "100000000000000000000"]

fn draw_label(edit rng: random.Rng) -> Drawn {
  var label = Drawn {}
  for _ in 0..=rng.below(3) {
    piece = label_pieces[rng.below(label_pieces.size)]
    is_number = piece[0].is_digit()
    needs_mark = is_number and label.typed.bytes.last() is some(last) and last.is_digit()
    if needs_mark or rng.below(3) == 0 { label.typed += ["-", " ", "_", ".", "/"][rng.below(5)] }
    padded = if is_number { "0".repeat(rng.below(3)) + piece } else { piece }
    label.pieces.push(piece)
    label.bare += padded
    label.typed += if rng.below(2) == 0 { padded } else { padded.lower_ascii() }
  }

  label
}

// A name has one half, or two with a plus between them.
fn whole_of(halves: [Drawn]) -> Drawn {
  Drawn {
    pieces: halves.flat_map(it => it.pieces),
    bare: halves.map(it => it.bare).join(""),
    typed: halves.map(it => it.typed).join("+"),
  }
}

fn are_alike(a: Drawn, b: Drawn) -> Bool { a.bare == b.bare or a.pieces == b.pieces }

test "kits' names share a pool just when they stand for different tags" (seed: u32) {
  var rng = random.new(seed)
  labels = List.filled_by(12, _ => draw_label(edit rng))
  names = List.filled_by(24, _ => List.filled_by(1 + rng.below(2), _ => labels[rng.below(12)]))
  for a in names {
    for b in names {
      (one, other) = (whole_of(a), whole_of(b))
      is_same = are_alike(one, other)
        or (are_alike(a[0], b[0]) and (a.size == 1 or b.size == 1 or are_alike(a[1], b[1])))
      expect (one.typed, other.typed, can_share(one.typed, other.typed))
        == (one.typed, other.typed, not is_same)
    }
  }
}
