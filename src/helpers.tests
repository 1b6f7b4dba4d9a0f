import ./report { Content, Report }

// An ordinary report, for a test in which its time doesn't matter.
pub fn original(text: Str) -> Content { :original(0s, text) }

pub fn text_of(report: Report) -> Text {
  :original(_, text) = report.content else panic("the report isn't a correction")
  text
}
