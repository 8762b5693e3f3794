test "a link has either scheme in any case, and is kept as it's written" (rest: Text) {
  written = each("http://", "https://", "HTTP://", "hTtPs://") + rest
  expect Link.read(written)?.text() == written
}

test "nothing else is a link" {
  text = each(
    "",
    "www.v.example",
    "http:/v.example",
    "https:/",
    "httpss://v.example",
    "http\u{17f}://v.example",
    "ftp://v.example",
    " https://v.example",
    "javascript:alert(1)//https://",
  )
  expect Link.read(text) is none
}
