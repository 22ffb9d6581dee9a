// Runs large and hostile inputs through the built package, checks what comes out, and prints the
// speeds. In test/large/, a `check_` function holds cases, and a `measure` function runs one.
//
// This is one script so that the cases run one at a time, and don't slow each other down.

import ./large/multipart
import ./large/reader_memory
import ./large/reader_time
import ./large/writers

fn main() {
  // This comes first, since it's the quickest to name a search that has become quadratic.
  reader_time.check_all()
  reader_memory.check_all()
  multipart.check_all()
  writers.check_all()
}
