import /tests/samples { bad_prefixes }

test "a prefix is kept as it was given" {
  word = each("x", "x".repeat(40), "azAZ09-_")
  expect Prefix(word).word == word
}

test "any other prefix is refused" { expect Prefix(each(bad_prefixes)) fails BadPrefix {} }

test "the refusal says what's allowed" {
  refusal = BadPrefix {}
  expect "{refusal}"
    == "a prefix has to be 1 to 40 characters, each an ASCII letter, a digit, - or _"
}
