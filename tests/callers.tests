// Users' programs may be written like these, so these have to go on compiling.

import delimited {
  Delimiters, Joined, Multipart, Part, Reader, UnwritableHeader, choose_boundary, is_alphanumeric,
  join, write_multipart,
}
import ./samples { header }

data Writers {
  choose: fn([[u8]]) -> Text,
  join: fn([[u8]]) -> Joined,
  write: fn([Part]) -> Multipart fails UnwritableHeader,
}

test "the writers can be stored, as functions of the parts that have no other failures" {
  writers = Writers { choose: choose_boundary, join, write: write_multipart }
  expect writers.choose(["a"]) == "Boundary"
  expect writers.join(["a"]).bytes == "aBoundary"
  expect writers.write([]).bytes == "--Boundary--\r\n"
}

test "whatever write_multipart fails with has a header's name" {
  parts = [Part { headers: [header("A:", "1")], body: "" }]
  name = write_multipart(parts).boundary catch refusal { refusal.name }
  expect name == "A:"
}

test "claims can use the terms that the package itself no longer needs" {
  set = Delimiters(delimiters: ["--"])
  var reader = Reader()
  reader.expect_until(any_of: set)
  claim reader.any_of() == set.all()
  claim is_alphanumeric(choose_boundary(["a Boundary"]))
}
