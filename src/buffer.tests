test "bytes leave in the order that they came" {
  var buffer = Buffer()
  buffer.push("abc")
  expect buffer.release(1) == "a"
  buffer.push("de")
  expect buffer.release(3) == "bcd"
  expect buffer.release(0).is_empty()
  expect buffer.unread() == "e"
}

test "a push drops the released bytes, once there are as many of them as unread ones" {
  (released, kept) = each((1, "abcde"), (2, "cde"), (4, "e"))
  var buffer = Buffer()
  buffer.push("abcd")
  _ = buffer.release(released)
  buffer.push("e")
  expect buffer.bytes == kept
}
