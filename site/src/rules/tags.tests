import ./fixtures { tag }

test "case, spaces and punctuation don't make a different tag" {
  expect tag("ATTACTCG+TATAGCCT").clashes_with(tag(" attactcg-tatagcct "))
  expect tag("UDI-017").clashes_with(tag("udi 017"))
  expect not tag("UDI-017").clashes_with(tag("UDI-018"))
}

test "a sequence clashes with one that it's the start of, but a name doesn't" {
  expect tag("ATTACTCG").clashes_with(tag("ATTACTCG+TATAGCCT"))
  expect tag("ATTACTCG").clashes_with(tag("ATTACT"))
  expect not tag("ATTACTCG+TATAGCCT").clashes_with(tag("ATTACTCG+ATAGAGGC"))
  expect not tag("A1").clashes_with(tag("A12"))
  expect not tag("A").clashes_with(tag("ATTACTCG"))
}

test "a tag needs a letter or a digit, and no other alphabet" {
  expect Tag.parse(each("", "  ", "+-", "\u{410}TTACTCG", "A,B")) is none
}

test "sequences are close when fewer than three letters differ" {
  expect tag("AAAAAAAA").is_close_to(tag("AAAAAACC"))
  expect not tag("AAAAAAAA").is_close_to(tag("CAAAAACC"))
  expect not tag("UDI-017").is_close_to(tag("UDI-018"))
}

test "a pair is compared one index at a time, whatever divides it" {
  mark = each("+", "-", "_", "/", ".", " ", " + ")
  short = tag("ATTACTCG{mark}TATAGCCT")
  for longer in ["ATTACTCGAT+TATAGCCTGT", "ATTACTCGAT+TATAGC", "ATTACTCGAT"] {
    expect short.clashes_with(tag(longer)) and tag(longer).clashes_with(short)
  }

  expect not short.clashes_with(tag("ATTACTCGAT+ATAGAGGCGT"))
  expect not short.clashes_with(tag("TCCGGAGAAT+TATAGCCTGT"))
}

test "a stray mark doesn't hide a clash, or make one" {
  expect tag("ATTA CTCG+TATA GCCT").clashes_with(tag("ATTACTCGAT+TATAGCCTGT"))
  expect tag("-ATTACTCG-TATAGCCT").clashes_with(tag("ATTACTCGAT+TATAGCCTGT"))
  expect tag("ATTACTC+GTATAGCCT").clashes_with(tag("ATTACTCG+TATAGCCT"))
  expect not tag("+ATTACTCG").clashes_with(tag("TCCGGAGA"))
}

test "pairs of different lengths are close if their indexes are" {
  expect tag("ATTACTCG+TATAGCCT").is_close_to(tag("ATTACTCAAT+TATAGCCAGT"))
  expect not tag("ATTACTCG+TATAGCCT").is_close_to(tag("ATTACTCAAT+TATAGCGAGT"))
  expect tag("ATTACTCG+TATAGCCT").is_close_to(tag("ATTACTC+GTATAGCCA"))
}

// Whether both would be taken as tags, and be let into one pool.
fn can_share(one: Str, other: Str) -> Bool {
  Tag.parse(one) is some(a) and Tag.parse(other) is some(b) and not a.clashes_with(b)
}

test "no way of writing a sequence lets it share a pool with itself" {
  expect not can_share("ATTACTCG+N/A", "ATTACTCG")
  expect not can_share("D701-ATTACTCG", "ATTACTCG")
  expect not can_share("ATTACTCGNNNNNNNNN+TATAGCCT", "ATTACTCG+TATAGCCT")
  expect not can_share("ATTA CTCG-TATA GCCT", "ATTACTCGAT+TATAGCCTGT")
  expect not can_share("ATTA CTCG", "ATTACT+TATAGC")
}
