// The terms that the multipart reader's claims are stated in. None of this is compiled.

part of delimited

// How many bytes of the input are in the reader's memory, whether or not they've been returned.
pub spec fn MultipartReader.bytes_kept(self) -> Int { @input.bytes_kept() }

pub spec fn MultipartReader.has_settings_of(self, other: MultipartReader) -> Bool {
  @boundary.delimiter == other.boundary.delimiter and @max_headers_size == other.max_headers_size
}

// What `next` has failed with, if it has.
pub spec fn MultipartReader.failure(self) -> BadMultipart? {
  if @stage is :failed(problem) { problem } else { none }
}
