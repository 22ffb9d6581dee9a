// What a search has learned about the reader's unread bytes.

// The first `body` bytes certainly belong to the section. If the section ends right after them,
// `delimiter` is the size of the delimiter that ends it.
pub data Stop { body: Size, delimiter: Size? = none }
