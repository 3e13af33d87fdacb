// The part of a link that holds a sheet. README.md gives its form, which links that have been
// shared rely on.
import codec
import json
import ./issued { Design, Issued }

pub fn code_of(sheet: Issued) -> Text { codec.base64_url(json.encode(sheet.design)) }

// Returns none if the code is unreadable, or what it holds fails the check.
pub fn sheet_in(code: Str) -> Issued? {
  bytes = try codec.from_base64(code)
  design = try json.try_decode<Design>(try bytes.utf8())
  Issued.from(design.tidied())
}

pub proof fn a_link_gives_back_the_sheet_that_was_issued(design: Design) {
  claim if Issued.from(design) is some(sheet) { sheet_in(code_of(sheet)) == sheet }
}
