// Returns what's wrong with a catalog, or "" if it's accepted.
fn mistake_in(contents: Str) -> Text {
  _ = parse(contents) catch e { return "{e.place}: {e.reason}" }
  ""
}

fn mistake_in_journals(journals: Str) -> Text { mistake_in(`{"journals":[` + journals + "]}") }

test "a journal needs a title, and its ISSNs have to be real" {
  expect mistake_in_journals(`{"titles":[]}`) == "journals[0]: needs a title"
  expect mistake_in_journals(`{"titles":[" "]}`) == "journals[0].titles[0]: can't be blank"
  expect mistake_in_journals(`{"titles":["A"],"issns":["1234-5678"]}`)
    == "journals[0].issns[0]: must be an ISSN with the right check digit"
}

test "journals may share a title only if their ISSNs tell them apart" {
  first = `{"titles":["A"],"issns":["1234-5679"]},`
  expect mistake_in_journals(first + `{"titles":["a"],"issns":["2434-561X"]}`) == ""
  expect mistake_in_journals(first + `{"titles":["a"]}`)
    == "journals[1]: shares a title with another journal, so it needs an ISSN"
  expect mistake_in_journals(first + `{"titles":["B"],"issns":["12345679"]}`)
    == "journals[0]: shares an ISSN with another journal"
}

test "a journal may go back to an earlier title" {
  expect mistake_in_journals(`{"titles":["A","B","A"]}`) == ""
}

fn mistake_in_issues(entries: Str) -> Text {
  mistake_in_journals(`{"titles":["A"],"issues":[` + entries + "]}")
}

test "issues are listed oldest first" {
  expect mistake_in_issues(`{"date":"2020-12"},{"date":"2020-11"}`)
    == "journals[0].issues[1]: is older than the issue before it"
  expect mistake_in_issues(`{"date":"2020-12"},{"date":"2020","issue":"Index"}`) == ""
}

test "any two issues have to differ in some detail" {
  first = `{"date":"2020","issue":"1-2"},{"date":"2020-06","issue":3},`
  expect mistake_in_issues(first + `{"date":"2020-09","issue":2}`)
    == "journals[0].issues[2]: can't be told apart from issues[0]"
  expect mistake_in_issues(first + each(`{"date":"2021","issue":2}`, `{"date":"2020"}`)) == ""
}
