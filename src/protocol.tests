import ./catalog_file
import ./sample_catalogs {
  catalog_of, catalog_of_run, demo, holding_of, journal_of, source_of, yearly_covers,
}
import ./samples { day }

fn reply(datagram: [u8]) -> Text? {
  respond(catalog_file.parse(demo), datagram, day("2027-01-07"))
}

fn request_for(citations: [Str]) -> Text {
  `{"id":"q","institution":"Northfield","citations":[` + citations.join(",") + "]}"
}

fn reply_with(answers: [Str]) -> Text { `{"id":"q","answers":[` + answers.join(",") + "]}" }

test "answers keep the order of the citations, and a bad one keeps its place" {
  citations = [`{"journal":"Nowhere"}`, `{"volume":1}`, `{"journal":"Field Notes"}`]
  expect reply(request_for(citations)) == reply_with([
    `{"status":"unknown_journal"}`,
    `{"status":"invalid","reason":"journal is needed"}`,
    `{"status":"needs_detail","detail":"issn"}`,
  ])
}

test "a request may have from 0 to 50 citations" {
  citations = List.filled(51, `{"journal":"Nowhere"}`)
  count = each(0, 50)
  expect reply(request_for(citations[..count]))
    == reply_with(List.filled(count, `{"status":"unknown_journal"}`))
  expect reply(request_for(citations)) == `{"id":"q","error":"too_many_citations"}`
}

test "a bad request is refused with its id" {
  expect reply(`{"id":"q","institution":"Northfield","citations":"Pond Life"}`)
    == `{"id":"q","error":"bad_request","reason":"citations must be a list"}`
}

test "null citations are refused in a client's words" {
  expect reply(`{"id":"q","institution":"Northfield","citations":null}`)
    == `{"id":"q","error":"bad_request","reason":"citations must be a list"}`
}

test "citations are refused for the same reason just if they aren't a list" (sample: json.Sample) {
  sent = reply(request_for([]).replace("[]", json.encode(sample.tree())).pad_end(2000))
  refusal = `{"id":"q","error":"bad_request","reason":"citations must be a list"}`
  expect (sent == refusal) == (sample is not :list(_))
}

test "what isn't a request gets no reply" {
  expect reply(each("", "hello", "[]", `{"citations":[`, `{"id":"q","answers":[]}`)) is none
}

fn expect_answer(citation: Str, answer: Str) {
  expect reply(request_for([citation])) == reply_with([answer])
}

test "details that fit no issue, or contradict each other, find nothing" {
  expect_answer(`{"journal":"Pond Life","volume":99}`, `{"status":"unknown_issue"}`)
  expect_answer(`{"journal":"Pond Life","date":"2023","volume":"2"}`, `{"status":"unknown_issue"}`)
}

test "a malformed detail is reported, and not ignored" {
  expect_answer(
    `{"journal":"Pond Life","volume":""}`,
    `{"status":"invalid","reason":"volume must be a number, or text that isn't blank"}`,
  )
}

test "an unknown institution is refused" {
  expect reply(`{"id":"q","institution":"Nowhere","citations":[]}`)
    == `{"id":"q","error":"unknown_institution"}`
}

test "every name of a renamed journal finds the issues on both sides of the change" {
  name = json.quote(each("Pond Life", "freshwater  ecology", "1234-5679", "2434561x"))
  expect_answer(
    `{"date":"2023","journal":` + name + "}",
    `{"status":"available","source":"Print Stacks"}`,
  )
  expect_answer(
    `{"date":"2026","journal":` + name + "}",
    `{"status":"available","source":"Publisher Direct","url":"https://pd.example/fe"}`,
  )
}

test "an embargoed article has a source and a date" {
  expect_answer(
    `{"journal":"1111-1119","volume":8}`,
    `{"status":"embargoed","source":"Scholars Archive","available_on":"2027-06-01"}`,
  )
}

test "a year with a gap needs the issue, which then decides it" {
  expect_answer(
    `{"journal":"Pond Life","date":"2024"}`,
    `{"status":"needs_detail","detail":"issue"}`,
  )
  expect_answer(`{"journal":"Pond Life","date":"2024","issue":2}`, `{"status":"not_held"}`)
  expect_answer(
    `{"journal":"Pond Life","date":"2024","issue":4}`,
    `{"status":"available","source":"Print Stacks"}`,
  )
}

test "a year may be a number, a null is unknown, and other fields are ignored" {
  expect_answer(
    `{"journal":"Pond Life","date":2023,"volume":null,"pages":"1-9"}`,
    `{"status":"available","source":"Print Stacks"}`,
  )
}

test "a number is the same if it's written as a float, as a spreadsheet or a data frame writes it" {
  expect_answer(
    `{"journal":"Pond Life","date":2024,"volume":2.0,"issue":4.0}`,
    `{"status":"available","source":"Print Stacks"}`,
  )
  expect_answer(
    `{"journal":"Pond Life","date":2023.0}`,
    `{"status":"available","source":"Print Stacks"}`,
  )
}

test "an issue that the catalog numbers with a float isn't overlooked" {
  covers: List<Text> = [
    `{"date":"2023-03","volume":1,"issue":1}`,
    `{"date":"2025-03","volume":1,"issue":1.0}`,
  ]
  known = catalog_file.parse(catalog_of_run(covers, `"to":{"date":2024}`))
  request = request_for([`{"journal":"J","volume":1,"issue":1}`])
  expect respond(known, request, day("2027-01-07"))
    == reply_with([`{"status":"needs_detail","detail":"date"}`])
}

test "a short request for a long reply is told exactly how far to pad itself" {
  request = request_for(List.filled(50, `{}`))
  full = reply_with(List.filled(50, `{"status":"invalid","reason":"journal is needed"}`))
  refusal = `{"id":"q","error":"needs_padding","pad_to":841}`
  expect reply(request) == refusal
  expect reply(request.pad_end(840)) == refusal
  expect reply(request.pad_end(841)) == full
}

test "even the shortest request has room for a refusal" {
  expect reply(`{"citations":0}`) is some(text) and text.contains("needs_padding")
}

fn statuses_for(citations: [Str]) -> Text? {
  answers = try json.decode<Reply>(try reply(request_for(citations))).answers
  answers.map(answer => answer.status.name).join(" ")
}

test "a repeated field spoils only its own citation" {
  citations = [`{"journal":"Pond Life","date":"2023","date":"2026"}`, `{"journal":"Nowhere"}`]
  expect statuses_for(citations) == "invalid unknown_journal"
}

test "an id that's too long is refused, and isn't repeated" {
  expect reply(request_for([]).replace(`"q"`, json.quote("q".repeat(101)))) is some(text)
    and text.starts_with(`{"error":"bad_request","reason":"id `)
}

test "a citation of any wrong shape spoils only its own answer" {
  bad = each(
    copy "null",
    "1e999",
    `"Pond Life"`,
    "[".repeat(20_000) + "]".repeat(20_000),
    `{"journal":7}`,
    `{"journal":"\ud800"}`,
    `{"journal":"Pond Life","volume":true}`,
    `{"journal":"Pond Life","issue":[1]}`,
    `{"journal":"Pond Life","date":"2023-02-29"}`,
  )
  expect statuses_for([`{"journal":"Nowhere"}`, bad, `{"journal":"Pond Life","date":2023}`])
    == "unknown_journal invalid available"
}

test "any JSON in a citation's place gets one answer there" (sample: json.Sample) {
  other = `{"journal":"Nowhere"}`
  expect statuses_for([other, json.encode(sample.tree()), other]) is some(statuses)
    and statuses.words().list() is ["unknown_journal", _, "unknown_journal"]
}

test "no reply is taken for a request, even if its id looks like one" {
  id = json.quote(`","citations":[],"x":"`)
  rest = each(`"Northfield","citations":[{}]}`, `"Nowhere","citations":[]}`, `1,"citations":[]}`)
  expect reply(`{"id":` + id + `,"institution":` + rest) is some(sent) and reply(sent) is none
}

test "the longest reply fits in a datagram" {
  name = "\u{1}".repeat(100)  // Each of its bytes takes six in JSON.
  source = source_of([holding_of("1111-1119", `"embargo":"P6M"`)], name: name)
  known = catalog_file.parse(catalog_of([source]))
  request = request_for(List.filled(50, `{"journal":"1111-1119","volume":8}`))
    .replace(`"q"`, json.quote(name))
  sent = try respond(known, request.pad_end(65_507), day("2027-01-07"))
  expect sent.count("available_on") == 50 and sent.size <= 65_507
}

test "a request is vague if its citations could mean over 5,000 issues in all" {
  known = catalog_file.parse(catalog_of_run(yearly_covers(101)))
  century = List.filled(49, `{"journal":"J","date":"1800/1899"}`)
  expect not is_vague(known, request_for(century + [century[0]]))
  expect is_vague(known, request_for(century + [`{"journal":"J"}`]))
}

test "a malformed citation doesn't hide the vague ones after it" {
  known = catalog_file.parse(catalog_of_run(yearly_covers(200)))
  expect is_vague(known, request_for([`{}`] + List.filled(49, `{"journal":"J"}`)))
}

// Returns the JSON of Northfield's answer to a citation of the journal J, on 2027-01-08.
fn answer_from(file: Str, details: Str) -> Text? {
  request = request_for([`{"journal":"J",` + details + "}"])
  sent = try respond(catalog_file.parse(file), request, day("2027-01-08"))
  sent.trim_prefix(`{"id":"q","answers":[`).trim_suffix("]}")
}

const available = `{"status":"available","source":"Vendor"}`
const not_held = `{"status":"not_held"}`
const unknown_issue = `{"status":"unknown_issue"}`
const unknown_journal = `{"status":"unknown_journal"}`
const needs_issn = `{"status":"needs_detail","detail":"issn"}`

fn needs(detail: Str) -> Text { `{"status":"needs_detail","detail":"` + detail + `"}` }

test "a missing double issue that runs into the new year is found by either number" {
  covers: List<Text> = [
    `{"date":"2020-12-21","issue":51}`,
    `{"date":"2020-12-28/2021-01-04","issue":"52/1"}`,
    `{"date":"2021-01-11","issue":2}`,
    `{"date":"2021-12-27","issue":52}`,
  ]
  weekly = catalog_of_run(covers, `"missing":[{"date":"2020-12-28"}]`)
  expect answer_from(weekly, `"date":2021,"issue":52`) == needs("date")
  expect answer_from(weekly, `"date":2021,"issue":1`) == not_held
  expect answer_from(weekly, `"date":2021,"issue":"52-1"`) == not_held
  expect answer_from(weekly, `"date":2020,"issue":52`) == not_held
  expect answer_from(weekly, `"date":"2021-12","issue":52`) == available
}

test "the parts of one number don't mean each other" {
  covers: List<Text> = [
    `{"date":"2020-10-01","issue":"10/1"}`,
    `{"date":"2020-10-15","issue":"10/2"}`,
  ]
  parts = catalog_of_run(covers, `"missing":[{"issue":"10/2"}]`)
  expect answer_from(parts, `"issue":"10/1"`) == available
  expect answer_from(parts, `"issue":"10/2"`) == not_held
  expect answer_from(parts, `"issue":10`) == needs("issue")
  expect answer_from(parts, `"issue":5`) == unknown_issue
}

test "an issue that's written with its year is just its number" {
  covers = List.filled_by(4, at => `{"date":2020,"issue":"` + "{at + 1}" + `/2020"}`)
  quarterly = catalog_of_run(covers, `"missing":[{"issue":2}]`)
  expect answer_from(quarterly, each(`"issue":"3/2020"`, `"issue":3`, `"issue":"3/1999"`))
    == available
  expect answer_from(quarterly, `"issue":"2/2020"`) == not_held
  expect answer_from(quarterly, `"issue":77`) == unknown_issue
}

fn cover(date: Str, field: Str, label: Str) -> Text {
  `{"date":` + "{json.quote(date)},{json.quote(field)}:{json.quote(label)}}"
}

test "a double issue isn't overlooked, whatever joins its numbers, and with or without its year" {
  double = each("3-4/2020", "3/4/2020", "3 & 4", "3+4", "3 AND 4", "3—4", "3&4/2020")
  covers = List.filled_by(4, at => cover("2019", "issue", "{at + 1}/2019"))
    + ["1/2020", "2/2020", double].map(issue => cover("2020", "issue", issue))
  to_2019 = catalog_of_run(covers, `"to":{"date":2019}`)
  expect answer_from(to_2019, each(`"issue":3`, `"date":"2019/2020","issue":4`)) == needs("date")

  cited = `"date":2020,"issue":` + each("3", `"3-4"`, `"3-4/2020"`)
  expect answer_from(to_2019, cited) == not_held
  expect answer_from(catalog_of_run(covers), cited) == available
}

test "a triple issue and a falling pair with its year are read, but numbers that skip are a name" {
  covers = [
    ("2020-01", "1"),
    ("2020-04", "2/3/4"),
    ("2020-07", "5 & 7"),
    ("2020-12", "52/1/2021"),
  ].map(((date, issue)) => cover(date, "issue", issue))
  file = catalog_of_run(covers, `"to":{"date":"2020-07"}`)
  expect answer_from(file, each(`"issue":3`, `"issue":"5 & 7"`)) == available
  expect answer_from(file, each(`"issue":5`, `"issue":6`)) == unknown_issue
  expect answer_from(file, each(`"issue":52`, `"issue":"52/1"`)) == not_held
}

test "a double volume is read as a double issue is, but not with a year after it" {
  file = catalog_of_run([cover("2019", "volume", "1 & 2"), cover("2020", "volume", "3-4/2020")])
  expect answer_from(file, each(`"volume":2`, `"volume":"3-4/2020"`)) == available
  expect answer_from(file, `"volume":3`) == unknown_issue
}

test "a Turkish title or name matches itself in capitals, but not without its other accents" {
  file = catalog_of(
    [source_of([holding_of("Türk Tıp Dergisi")])],
    [journal_of("Türk Tıp Dergisi", [`{"date":2020}`])],
    institution: "Ege Üniversitesi",
  )
  (title, answer) = each(
    ("TÜRK TIP DERGİSİ", available),
    ("TÜRK TIP DERGISI", available),
    ("türk tip dergisi", available),
    ("Turk Tip Dergisi", unknown_journal),
  )
  request = request_for([`{"journal":` + json.quote(title) + "}"])
  expect reply_from(file, request.replace("Northfield", "EGE ÜNİVERSİTESİ")) == reply_with([answer])
}

test "titles that differ only in a Turkish i are shared, and need ISSNs" {
  sources = [source_of([holding_of("1111-1119")])]
  dotless = journal_of("Tıp", [`{"date":2020}`], ["1111-1119"])
  file = catalog_of(sources, [dotless, journal_of("Tip", [`{"date":2020}`], ["2222-2227"])])
  citations = [
    `{"journal":"Tıp"}`,
    `{"journal":"Tip","issn":"1111-1119"}`,
    `{"journal":"Tıp","issn":"2222-2227"}`,
  ]
  expect reply_from(file, request_for(citations))
    == reply_with([needs_issn, available_from("Vendor"), not_held])

  without_issn = catalog_of(sources, [dotless, journal_of("Tip", [`{"date":2020}`])])
  expect catalog_file.parse(without_issn) fails catalog_file.Mistake { place: "journals[1]", .. }
}

test "a pair of equal numbers is just that number, and an en dash in a name isn't a hyphen" {
  covers = [
    cover("2020-01", "issue", "2/1"),
    cover("2020-02", "issue", "2/2"),
    cover("2020-03", "issue", "Suppl-A"),
  ]
  file = catalog_of_run(covers, `"from":{"date":"2020-02"}`)
  expect answer_from(file, `"issue":"2/1"`) == not_held
  expect answer_from(file, each(`"issue":"2/2"`, `"issue":2`)) == needs("date")
  expect answer_from(file, `"issue":"SUPPL—A"`) == available
  expect answer_from(file, `"issue":"Suppl–A"`) == unknown_issue
}

test "an issn beside a shared title says which journal is meant" {
  (issn, answer) = each(
    (`"11111119"`, not_held),
    (`"1234-5679"`, unknown_journal),
    (`"n/a"`, unknown_journal),
    (`""`, needs_issn),
    (" null ", needs_issn),
  )
  expect_answer(`{"journal":"Field Notes","volume":7,"issn":` + issn + "}", answer)
}

test "a title isn't answered for if another journal's issn is beside it" {
  expect_answer(`{"journal":"Pond Life","date":2025,"issn":"2222-2227"}`, unknown_journal)
}

test "any other issn changes nothing beside a title that only one journal has had" {
  issn = each(`"2434-561X"`, `"0000-0000"`, `"n/a"`, `["1234-5679"]`, `"\ud800"`, "1e999")
  expect_answer(
    `{"journal":"Pond Life","date":2025,"issn":` + issn + "}",
    `{"status":"available","source":"Publisher Direct","url":"https://pd.example/fe"}`,
  )
}

test "an issn doesn't stand in for the journal" {
  expect_answer(`{"issn":"1234-5679"}`, `{"status":"invalid","reason":"journal is needed"}`)
}

test "a title that's spelled like an ISSN isn't a listed one" {
  journals = [journal_of("1234-5679", []), journal_of("J", [`{"date":2020}`])]
  file = catalog_of([source_of([holding_of("J")])], journals)
  expect answer_from(file, `"issn":"1234-5679"`) == available
}

test "a repeated issn spoils its citation, as any other detail does" {
  expect statuses_for([`{"journal":"Pond Life","issn":"2222-2227","issn":null}`]) == "invalid"
}

test "a shared title is as vague as the journal that its issn picks" {
  twins = [journal_of("J", [], ["1111-1119"]), journal_of("J", yearly_covers(101), ["2222-2227"])]
  known = catalog_file.parse(catalog_of([source_of([holding_of("2222-2227")])], twins))
  expect is_vague(known, request_for(List.filled(50, `{"journal":"J","issn":"2222-2227"}`)))
  expect not is_vague(known, request_for(List.filled(50, `{"journal":"J","issn":"1111-1119"}`)))
}

fn annual_under(embargo: Str) -> Text {
  catalog_of_run([`{"date":2027}`, `{"date":2028}`], `"embargo":` + json.quote(embargo))
}

test "an embargo of length zero doesn't hold an annual back, though one of a day does" {
  next_year = `{"status":"embargoed","source":"Vendor","available_on":"2028-01-01"}`
  annual = annual_under(each("P0D", "P0M", "P0Y"))
  expect answer_from(annual, `"date":2027`) == available
  expect answer_from(annual, `"date":2028`) == next_year
  expect answer_from(annual_under("P1D"), `"date":2027`) == next_year
}

fn pond_life(date: Str) -> Text { `{"journal":"Pond Life","date":` + json.quote(date) + "}" }

fn reply_from(file: [u8], request: Str) -> Text? {
  respond(catalog_file.parse(file), request, day("2027-01-08"))
}

fn expect_dated(file: [u8], date: Str, answer: Str) {
  expect reply_from(file, request_for([pond_life(date)])) == reply_with([answer])
}

// An empty url is left out.
fn url_member(url: Str) -> Text {
  if url == "" { "" } else { `,"url":` + json.quote(url) }
}

fn available_from(source: Str, url: Str = "") -> Text {
  `{"status":"available","source":` + json.quote(source) + url_member(url) + "}"
}

test "an available answer has its holding's link, and no other status has one" {
  expect_dated(
    demo,
    "2025",
    `{"status":"available","source":"Publisher Direct","url":"https://pd.example/fe"}`,
  )
  expect_dated(demo, "2023", available_from("Print Stacks"))
  expect_dated(demo, "2024", needs("issue"))
  expect reply_from(demo, request_for([pond_life("2023")]).replace("Northfield", "Lakeside"))
    == reply_with([
      `{"status":"embargoed","source":"Scholars Archive","available_on":"2028-01-01"}`,
    ])
}

test "holdings that only cover a citation together give no link" {
  file = catalog_of([
    source_of([
      holding_of("Pond Life", `"to":{"date":2024}`, url: "https://v.example/old"),
      holding_of("Pond Life", `"from":{"date":2025}`, url: "https://v.example/new"),
    ]),
  ])
  expect_dated(file, "2023", available_from("Vendor", "https://v.example/old"))
  expect_dated(file, "2026", available_from("Vendor", "https://v.example/new"))
  expect_dated(file, "2024/2025", available_from("Vendor"))
}

test "the link is from the first holding that has one and serves the citation today" {
  file = catalog_of([
    source_of([
      holding_of("Pond Life"),
      holding_of("Pond Life", `"embargo":"P2Y"`, url: "https://v.example/a"),
      holding_of("Pond Life", url: "https://v.example/b"),
    ]),
  ])
  expect_dated(file, "2025", available_from("Vendor", "https://v.example/a"))
  expect_dated(file, "2026", available_from("Vendor", "https://v.example/b"))
}

test "a source isn't preferred for its link, and doesn't lend it to another" {
  file = catalog_of([
    source_of([holding_of("Pond Life", `"to":{"date":2024}`)], name: "Stacks"),
    source_of([holding_of("Pond Life", url: "http://v.example/j")]),
  ])
  expect_dated(file, "2024", available_from("Stacks"))
  expect_dated(file, "2025", available_from("Vendor", "http://v.example/j"))
}

const sign_in: Text = "https://login.example/?to=" + "a".repeat(1500)

test "a long link needs padding, and is then sent whole" {
  file = catalog_of([source_of([holding_of("Pond Life", url: sign_in)])])
  request = request_for([pond_life("2025")])
  refusal = json.decode<Reply>(try reply_from(file, request))
  expect request.size < 200 and refusal.error == :needs_padding
  expect reply_from(file, request.pad_end(try refusal.pad_to))
    == reply_with([available_from("Vendor", sign_in)])
}

test "links that would overflow a datagram are left out, and every answer is still sent" {
  file = catalog_of([source_of([holding_of("Pond Life", url: sign_in)])])
  request = request_for(List.filled(50, pond_life("2025")))
  pad_to = try json.decode<Reply>(try reply_from(file, request)).pad_to
  sent = try reply_from(file, request.pad_end(pad_to))
  expect sent == reply_with(
    List.filled(41, available_from("Vendor", sign_in)) + List.filled(9, available_from("Vendor"))
  )
  expect sent.size <= 65_507 and pad_to == sent.size.ceil_div(3)
}

test "a link is kept if it fits to the byte, and one that doesn't fit crowds out no other" {
  short = "https://v.example/new"
  start = "https://v.example/" + each("", "é", `"`, "\u{1}").repeat(1000)
  used = reply_with([available_from("Vendor", start), available_from("Vendor")]).size
  (spare, has_long, has_short) = each(
    (url_member(short).size, true, true),
    (url_member(short).size - 1, true, false),
    (0, true, false),
    (-1, false, true),
    (-200_000, false, true),
  )
  long = start + "a".repeat(65_507 - used - spare)
  file = catalog_of([
    source_of([
      holding_of("Pond Life", `"to":{"date":2024}`, url: long),
      holding_of("Pond Life", url: short),
    ]),
  ])
  expect reply_from(file, request_for([pond_life("2023"), pond_life("2026")]).pad_end(21_836))
    == reply_with([
      available_from("Vendor", if has_long { long } else { "" }),
      available_from("Vendor", if has_short { short } else { "" }),
    ])
}
