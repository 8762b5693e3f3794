// Where a reader finds a journal at a source.

// Only its scheme is checked. It may be of any length, so answers share its text.
pub type Link { written: Frozen<Text> }

pub fn Link.size(self) -> Size { @written.value.size }

pub Link is Shown {
  fn text(self) -> Text { @written.value }
}

pub Link is FromText {
  misfit = "must be a link that begins with http:// or https://"

  fn read(text: Str) -> Link? {
    start = text.first_bytes(8).lower_ascii()
    if start.starts_with("http://") or start.starts_with("https://") {
      Link { written: Frozen.of(copy text) }
    } else {
      none
    }
  }
}
