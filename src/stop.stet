// What a search has learned about the reader's unread bytes.

import ./rules { is_body, is_longest_match, is_undecided }

// The first `body` bytes certainly belong to the section. If the section ends right after them,
// `delimiter` is the size of the delimiter that ends it.
pub data Stop { body: Size, delimiter: Size? = none }

// The stop is at the earliest of the delimiters, or at the first byte that can't be decided yet.
pub spec fn Stop.is_right(self, any_of: [List<u8>], unread: [u8], is_final: Bool) -> Bool {
  is_body(any_of, unread, @body, is_final) and match @delimiter {
    some(size) => is_longest_match(any_of, unread, @body, size, is_final)
    none => is_undecided(any_of, unread, @body, is_final)
  }
}

// The same, except that a search may give up once it has found more than `max_size` bytes of body.
pub spec fn Stop.is_right_up_to(
  self,
  max_size: Int,
  any_of: [List<u8>],
  unread: [u8],
  is_final: Bool,
) -> Bool {
  if @body > max_size {
    is_body(any_of, unread, @body, is_final)
  } else {
    @is_right(any_of, unread, is_final)
  }
}
