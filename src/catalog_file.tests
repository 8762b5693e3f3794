// Returns what's wrong with a catalog, or "" if it's accepted.
fn mistake_in(contents: Str) -> Text {
  _ = parse(contents) catch e { return "{e.place}: {e.reason}" }
  ""
}

fn mistake_in_journals(journals: Str) -> Text { mistake_in(`{"journals":[` + journals + "]}") }

test "a journal needs a title, and its ISSNs have to be real" {
  expect mistake_in_journals(`{"titles":[]}`) == "journals[0]: needs a title"
  expect mistake_in_journals(`{"titles":[" "]}`) == "journals[0].titles[0]: can't be blank"
  expect mistake_in_journals(`{"titles":["A"],"issns":["1234-5678"]}`)
    == "journals[0].issns[0]: must be an ISSN with the right check digit"
}

test "journals may share a title only if their ISSNs tell them apart" {
  first = `{"titles":["A"],"issns":["1234-5679"]},`
  expect mistake_in_journals(first + `{"titles":["a"],"issns":["2434-561X"]}`) == ""
  expect mistake_in_journals(first + `{"titles":["a"]}`)
    == "journals[1]: shares a title with another journal, so it needs an ISSN"
  expect mistake_in_journals(first + `{"titles":["B"],"issns":["12345679"]}`)
    == "journals[0]: shares an ISSN with another journal"
}

test "a journal may go back to an earlier title" {
  expect mistake_in_journals(`{"titles":["A","B","A"]}`) == ""
}

fn mistake_in_issues(entries: Str) -> Text {
  mistake_in_journals(`{"titles":["A"],"issues":[` + entries + "]}")
}

test "issues are listed oldest first" {
  expect mistake_in_issues(`{"date":"2020-12"},{"date":"2020-11"}`)
    == "journals[0].issues[1]: is older than issues[0]"
  expect mistake_in_issues(`{"date":"2020-12","issue":4},{"date":"2020","issue":"Index"}`) == ""
}

test "a vague date doesn't hide two issues that are out of order" {
  expect mistake_in_issues(
    `{"date":"2021-06","volume":2},{"date":"2020/2021","volume":3},{"date":"2020-01","volume":1}`
  ) == "journals[0].issues[2]: is older than issues[0]"
}

test "any two issues have to differ in some detail" {
  first = `{"date":"2020","issue":"1-2"},{"date":"2020-06","issue":3},`
  expect mistake_in_issues(first + `{"date":"2020-09","issue":2}`)
    == "journals[0].issues[2]: can't be told apart from issues[0]"
  expect mistake_in_issues(first + each(`{"date":"2021","issue":2}`, `{"date":"2021"}`)) == ""
}

test "an issue's own cover has to rule out every other issue" {
  pair = each(
    `{"date":"2020-03","volume":1,"issue":1},{"date":"2020-03","volume":1}`,
    `{"date":"2020-03","volume":1},{"date":"2020-03","volume":1,"issue":1}`,
    `{"date":"2020-03","volume":1,"issue":1},{"date":"2020-03","issue":1}`,
    `{"date":"2020-12"},{"date":"2020","issue":"Index"}`,
    `{"date":"2020","issue":"1-2"},{"date":"2020"}`,
    `{"date":"2020","issue":1},{"date":"2020","issue":"52/1"}`,
    `{"date":"2020","issue":"10/1"},{"date":"2020","issue":"10-1"}`,
    `{"date":"2020","issue":3},{"date":"2020","issue":"3 & 4"}`,
  )
  expect mistake_in_issues(pair) == "journals[0].issues[1]: can't be told apart from issues[0]"
}

test "an issue may lack a number or a volume, if the rest of its cover will do" {
  other = each(
    `{"date":"2020-04","volume":1}`,
    `{"date":"2020-03","volume":2}`,
    `{"date":"2020-03","issue":"Special"}`,
    `{"date":"2020","volume":"1-2","issue":"Index"}`,
  )
  expect mistake_in_issues(`{"date":"2020-03","volume":1,"issue":1},` + other) == ""
}

test "three issues are refused if each question would stump the reader of one" {
  entries = [
    `{"date":"2020-03","issue":1}`,
    `{"date":"2020-12","volume":2}`,
    `{"date":"2020","volume":1,"issue":"Index"}`,
  ]
  left_out = entries[each(0..3)]
  expect mistake_in_issues(entries.filter(entry => entry != left_out).join(",")) == ""
  expect mistake_in_issues(entries.join(","))
    == "journals[0].issues[2]: can't be told apart from both issues[0] and issues[1] by any one detail"
}

fn mistake_in_sources(sources: Str, institutions: Str = "") -> Text {
  journals = `{"titles":["A"],"issues":[{"date":"2020","volume":1},{"date":"2021","volume":2}]},`
    + `{"titles":["B"],"issns":["1234-5679"]},{"titles":["B"],"issns":["2434-561X"]}`
  mistake_in(
    `{"journals":[`
      + journals
      + `],"sources":[`
      + sources
      + `],"institutions":[`
      + institutions
      + "]}"
  )
}

fn mistake_in_holding(held: Str) -> Text {
  mistake_in_sources(`{"name":"S","holdings":[` + held + "]}").trim_prefix("sources[0].")
}

test "a holding names exactly one journal" {
  expect mistake_in_holding(`{"journal":"2434-561X"}`) == ""
  expect mistake_in_holding(`{"journal":"B"}`)
    == "holdings[0]: names several journals, so it needs an ISSN"
  expect mistake_in_holding(`{"journal":"C"}`) == "holdings[0]: names a journal that isn't listed"
}

test "a slip that would widen a holding is refused" {
  expect mistake_in_holding(`{"journal":"A","embargoe":"P1Y"}`).starts_with("holdings[0].embargoe")
  expect mistake_in_holding(`{"journal":"A","to":{"vol":1}}`).starts_with("holdings[0].to.vol")
  expect mistake_in_holding(`{"journal":"A","to":{"volume":3}}`)
    == "holdings[0]: names an issue that the journal doesn't list"
  expect mistake_in_holding(`{"journal":"A","missing":[{"date":"2012"}]}`)
    == "holdings[0].missing[0]: has no issue in it"
  expect mistake_in_holding(`{"journal":"A","gaps":[{"from":{"volume":2},"to":{"volume":1}}]}`)
    == "holdings[0].gaps[0]: ends before it begins"
}

test "a holding's dates are never placeholders, as a KBART row's may be" {
  end = each(`"from":{"date":"0001-01-01","volume":1}`, `"to":{"date":"9999-12-31","volume":1}`)
  expect mistake_in_holding(`{"journal":"A",` + end + "}")
    == "holdings[0]: names an issue that the journal doesn't list"
}

test "a holding's url has to be a link, unless it's null" {
  expect mistake_in_holding(`{"journal":"A","url":` + each(`"HTTP://v.example"`, "null") + "}")
    == ""

  url = each(`"www.v.example"`, `""`, `" https://v.example"`)
  expect mistake_in_holding(`{"journal":"A"},{"journal":"A","url":` + url + "}")
    == "holdings[1].url: must be a link that begins with http:// or https://"
  expect mistake_in_holding(`{"journal":"A","url":` + each("7", `["https://v.example"]`) + "}")
    == "holdings[0].url: must be a string"
}

test "sources and institutions have names of their own" {
  source = `{"name":"S","holdings":[]}`
  expect mistake_in_sources("{source},{source}") == "sources[1]: has the name of an earlier one"
  expect mistake_in_sources(source.replace("S", "S".repeat(101)))
    == "sources[0].name: can't be over 100 bytes"
  expect mistake_in_sources(source, `{"name":"U","sources":["S"]},{"name":"u","sources":[]}`)
    == "institutions[1]: has the name of an earlier one"
  expect mistake_in_sources(source, `{"name":"U","sources":["S","T"]}`)
    == "institutions[0].sources[1]: names a source that isn't listed"
}

test "a source needs holdings or a KBART file, which has a plain name" {
  expect mistake_in_sources(`{"name":"S"}`) == "sources[0].holdings: is needed"
  expect mistake_in_sources(`{"name":"S","kbart":"All titles..txt"}`) == ""

  name = json.quote(each("../v.txt", "/v.txt", "a/v.txt", "./v.txt", "..", ".", "", "v\0"))
  expect mistake_in_sources(`{"name":"S","kbart":` + name + "}")
    == "sources[0].kbart: must be a file's plain name"
}

test "a syntax error is reported with its line" {
  expect mistake_in("\{\nx") == "the file: must be JSON, but has a syntax error at line 2, column 1"
}
