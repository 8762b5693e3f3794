// Where a reader finds a journal at a source.

// Only its scheme is checked. It may be of any length, so answers share its text.
pub type Link { written: Frozen<Text> }
  claim has_scheme(@written.value)

fn has_scheme(text: Str) -> Bool {
  start = text.first_bytes(8).lower_ascii()
  start.starts_with("http://") or start.starts_with("https://")
}

pub fn Link.size(self) -> Size { @written.value.size }

pub Link is Shown {
  fn text(self) -> Text { @written.value }
}

pub Link is FromText {
  misfit = "must be a link that begins with http:// or https://"

  fn read(text: Str) -> Link? {
    if has_scheme(text) { Link { written: Frozen.of(copy text) } } else { none }
  }
}
