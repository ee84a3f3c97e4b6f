import ./fixtures { tag }

test "case, spaces and punctuation don't make a different tag" {
  expect tag("ATTACTCG+TATAGCCT").clashes_with(tag(" attactcg-tatagcct "))
  expect tag("UDI-017").clashes_with(tag("udi 017"))
  expect not tag("UDI-017").clashes_with(tag("UDI-018"))
}

test "a sequence clashes with one that it's the start of, but a name doesn't" {
  expect tag("ATTACTCG").clashes_with(tag("ATTACTCG+TATAGCCT"))
  expect tag("ATTACTCG").clashes_with(tag("ATTACT"))
  expect not tag("ATTACTCG+TATAGCCT").clashes_with(tag("ATTACTCG+ATAGAGGC"))
  expect not tag("A1").clashes_with(tag("A12"))
  expect not tag("A").clashes_with(tag("ATTACTCG"))
}

test "a tag needs a letter or a digit, and no other alphabet" {
  expect Tag.parse(each("", "  ", "+-", "\u{410}TTACTCG", "A,B")) is none
}

test "sequences are close when fewer than three letters differ" {
  expect tag("AAAAAAAA").is_close_to(tag("AAAAAACC"))
  expect not tag("AAAAAAAA").is_close_to(tag("CAAAAACC"))
  expect not tag("UDI-017").is_close_to(tag("UDI-018"))
}
