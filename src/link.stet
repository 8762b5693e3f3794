// Where a reader finds a journal at a source.

// Only its scheme is checked, and it's passed on just as it was written.
pub type Link { written: Text }

pub Link is Shown {
  fn text(self) -> Text { @written }
}

pub Link is FromText {
  misfit = "must be a link that begins with http:// or https://"

  fn read(text: Str) -> Link? {
    start = text.first_bytes(8).lower_ascii()
    if start.starts_with("http://") or start.starts_with("https://") {
      Link { written: text }
    } else {
      none
    }
  }
}
