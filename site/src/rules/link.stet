// The part of a link that holds a sheet. README.md gives its form, which links that have been
// shared rely on.
import codec
import json
import ./issued { Design, Issued }

pub fn code_of(sheet: Issued) -> Text { codec.base64_url(json.encode(sheet.design)) }

// Returns none if the code is unreadable, or what it holds fails the check.
pub fn sheet_in(code: Str) -> Issued? { Issued.from((try design_in(code)).tidied()) }

fn design_in(code: Str) -> Design? {
  bytes = try codec.from_base64(code)
  json.try_decode<Design>(try bytes.utf8())
}

proof fn a_code_reads_back(sheet: Issued) {
  claim design_in(code_of(sheet)) == sheet.design

  codec.base64_round_trip(json.encode(sheet.design), codec.base64_url_safe)
}

pub proof fn a_link_gives_back_the_sheet_that_was_issued(design: Design, sheet: Issued) {
  require Issued.from(design) == sheet

  claim if code_of(sheet) returns code {
    if sheet_in(code) returns opened { opened == sheet }
  }

  a_code_reads_back(sheet)
  prove design.tidied() == design
}
