// Builds the headers and bodies of generated multipart messages.

import delimited { Header }
import ./samples { header }

// Parts are built from these, so that they often hold a boundary line, or a piece of one.
pub table MessageScrap | text: Str {
  dash                 | "-"
  dashes               | "--"
  letter               | "B"
  stem                 | "Boundary"
  zero                 | "Boundary0"
  colon                | ":"
  space                | " "
  lone_cr              | "\r"
  line_end             | "\r\n"
}

pub fn text_of(scraps: [MessageScrap]) -> Text { scraps.map(scrap => scrap.text).join("") }

// The header is always one that can be written.
pub fn header_of(scraps: [MessageScrap]) -> Header {
  value = text_of(scraps.filter(scrap => scrap is not :lone_cr | :line_end))
  name = text_of(scraps.filter(scrap => scrap is :dash | :dashes | :letter | :stem | :zero))
  header(if name.is_empty() { "A" } else { name }, value.trim())
}
