import ./catalog_file

const demo: [u8] = embed "../demo/catalog.json"

fn reply(datagram: [u8]) -> Text? { respond(catalog_file.parse(demo), datagram) }

fn request_for(citations: [Str]) -> Text { `{"id":"q","citations":[` + citations.join(",") + "]}" }
fn reply_with(answers: [Str]) -> Text { `{"id":"q","answers":[` + answers.join(",") + "]}" }

test "answers keep the order of the citations, and a bad one keeps its place" {
  citations = [`{"journal":"Nowhere"}`, `{"volume":1}`, `{"journal":"Field Notes"}`]
  expect reply(request_for(citations)) == reply_with([
    `{"status":"unknown_journal"}`,
    `{"status":"invalid","reason":"journal is needed"}`,
    `{"status":"needs_detail","detail":"issn"}`,
  ])
}

test "a request may have from 0 to 50 citations" {
  citations = List.filled(51, `{"journal":"Nowhere"}`)
  count = each(0, 50)
  expect reply(request_for(citations[..count]))
    == reply_with(List.filled(count, `{"status":"unknown_journal"}`))
  expect reply(request_for(citations)) == `{"id":"q","error":"too_many_citations"}`
}

test "a bad request is refused with its id" {
  expect reply(`{"id":"q","citations":"Pond Life"}`)
    == `{"id":"q","error":"bad_request","reason":"citations must be a list"}`
}

test "what isn't a request gets no reply" {
  expect reply(each("", "hello", "[]", `{"citations":[`, `{"id":"q","answers":[]}`)) is none
}

fn expect_answer(citation: Str, answer: Str) {
  expect reply(request_for([citation])) == reply_with([answer])
}

test "details that fit no issue, or contradict each other, find nothing" {
  expect_answer(`{"journal":"Pond Life","volume":99}`, `{"status":"unknown_issue"}`)
  expect_answer(`{"journal":"Pond Life","date":"2023","volume":"2"}`, `{"status":"unknown_issue"}`)
}

test "a malformed detail is reported, and not ignored" {
  expect_answer(
    `{"journal":"Pond Life","volume":""}`,
    `{"status":"invalid","reason":"volume must be a number, or text that isn't blank"}`,
  )
}
