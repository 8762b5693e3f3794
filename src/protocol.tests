import ./catalog_file
import ./sample_catalogs { catalog_of, catalog_of_run, demo, holding_of, journal_of, source_of }
import ./sample_messages {
  answer_in, available, citation_of, embargoed, invalid, needs, not_held, reply_with, request_for,
  unknown_issue, unknown_journal,
}
import ./samples { day }

fn reply(datagram: [u8], file: Str = demo) -> Text? {
  text_to_send(catalog_file.parse(file), datagram, day("2027-01-08"))
}

// Returns the one answer in the reply to one citation.
fn answer(journal: Str, details: Str = "", file: Str = demo) -> Text? {
  answer_in(try reply(request_for([citation_of(journal, details)]), file))
}

fn statuses_for(citations: [Text]) -> Text? {
  answers = try json.decode<Reply>(try reply(request_for(citations))).answers
  answers.map(answer => answer.status.name).join(" ")
}

// Requests, and which are refused.

test "answers keep the order of the citations, and a bad one keeps its place" {
  citations = [citation_of("Nowhere"), `{"volume":1}`, citation_of("Field Notes")]
  expect reply(request_for(citations))
    == reply_with([unknown_journal, invalid("journal is needed"), needs("issn")])
}

test "a request may have from 0 to 50 citations" {
  citations = List.filled(51, citation_of("Nowhere"))
  count = each(0, 50)
  expect reply(request_for(citations[..count])) == reply_with(List.filled(count, unknown_journal))
  expect reply(request_for(citations)) == `{"id":"q","error":"too_many_citations"}`
}

test "an unknown institution is refused" {
  expect reply(`{"id":"q","institution":"Nowhere","citations":[]}`)
    == `{"id":"q","error":"unknown_institution"}`
}

test "a bad request is refused with its id" {
  expect reply(`{"id":"q","institution":"Northfield","citations":"Pond Life"}`)
    == `{"id":"q","error":"bad_request","reason":"citations must be a list"}`
}

test "null citations are refused in a client's words" {
  expect reply(`{"id":"q","institution":"Northfield","citations":null}`)
    == `{"id":"q","error":"bad_request","reason":"citations must be a list"}`
}

test "citations are refused for the same reason just if they aren't a list" (sample: json.Sample) {
  sent = reply(request_for([]).replace("[]", json.encode(sample.tree())).pad_end(2000))
  refusal = `{"id":"q","error":"bad_request","reason":"citations must be a list"}`
  expect (sent == refusal) == (sample is not :list(_))
}

test "an id that's too long is refused, and isn't repeated" {
  expect reply(request_for([], id: "q".repeat(101))) is some(text)
    and text.starts_with(`{"error":"bad_request","reason":"id `)
}

test "what isn't a request gets no reply" {
  expect reply(each("", "hello", "[]", `{"citations":[`, `{"id":"q","answers":[]}`)) is none
}

test "no reply is taken for a request, even if its id looks like one" {
  id = json.quote(`","citations":[],"x":"`)
  rest = each(`"Northfield","citations":[{}]}`, `"Nowhere","citations":[]}`, `1,"citations":[]}`)
  expect reply(`{"id":` + id + `,"institution":` + rest) is some(sent) and reply(sent) is none
}

// Reading a citation.

test "a year may be a number, a null is unknown, and other fields are ignored" {
  expect answer("Pond Life", `"date":2023,"volume":null,"pages":"1-9"`) == available("Print Stacks")
}

test "a number is the same if it's written as a float, as a spreadsheet or a data frame writes it" {
  expect answer("Pond Life", `"date":2024,"volume":2.0,"issue":4.0`) == available("Print Stacks")
  expect answer("Pond Life", `"date":2023.0`) == available("Print Stacks")
}

test "a malformed detail is reported, and not ignored" {
  expect answer("Pond Life", `"volume":""`)
    == invalid("volume must be a number, or text that isn't blank")
}

test "a repeated field spoils only its own citation" {
  citations = [citation_of("Pond Life", `"date":"2023","date":"2026"`), citation_of("Nowhere")]
  expect statuses_for(citations) == "invalid unknown_journal"
}

test "a repeated issn spoils its citation, as any other detail does" {
  expect statuses_for([citation_of("Pond Life", `"issn":"2222-2227","issn":null`)]) == "invalid"
}

test "an issn doesn't stand in for the journal" {
  expect reply(request_for([`{"issn":"1234-5679"}`])) == reply_with([invalid("journal is needed")])
}

test "a citation of any wrong shape spoils only its own answer" {
  bad = each(
    copy "null",
    "1e999",
    `"Pond Life"`,
    "[".repeat(20_000) + "]".repeat(20_000),
    `{"journal":7}`,
    `{"journal":"\ud800"}`,
    `{"journal":"Pond Life","volume":true}`,
    `{"journal":"Pond Life","issue":[1]}`,
    `{"journal":"Pond Life","date":"2023-02-29"}`,
  )
  expect statuses_for([citation_of("Nowhere"), bad, citation_of("Pond Life", `"date":2023`)])
    == "unknown_journal invalid available"
}

test "any JSON in a citation's place gets one answer there" (sample: json.Sample) {
  other = citation_of("Nowhere")
  expect statuses_for([other, json.encode(sample.tree()), other]) is some(statuses)
    and statuses.words().list() is ["unknown_journal", _, "unknown_journal"]
}

// Finding the journal.

test "every name of a renamed journal finds the issues on both sides of the change" {
  name = each("Pond Life", "freshwater  ecology", "1234-5679", "2434561x")
  expect answer(name, `"date":"2023"`) == available("Print Stacks")
  expect answer(name, `"date":"2026"`) == available("Publisher Direct", "https://pd.example/fe")
}

test "a Turkish title or name matches itself in capitals, but not without its other accents" {
  file = catalog_of(
    [source_of([holding_of("Türk Tıp Dergisi")])],
    [journal_of("Türk Tıp Dergisi", [`{"date":2020}`])],
    institution: "Ege Üniversitesi",
  )
  (title, expected) = each(
    ("TÜRK TIP DERGİSİ", available()),
    ("TÜRK TIP DERGISI", available()),
    ("türk tip dergisi", available()),
    ("Turk Tip Dergisi", unknown_journal),
  )
  expect reply(request_for([citation_of(title)], "EGE ÜNİVERSİTESİ"), file)
    == reply_with([expected])
}

test "titles that differ only in a Turkish i are shared, and need ISSNs" {
  sources = [source_of([holding_of("1111-1119")])]
  dotless = journal_of("Tıp", [`{"date":2020}`], ["1111-1119"])
  file = catalog_of(sources, [dotless, journal_of("Tip", [`{"date":2020}`], ["2222-2227"])])
  expect answer("Tıp", file: file) == needs("issn")
  expect answer("Tip", `"issn":"1111-1119"`, file) == available()
  expect answer("Tıp", `"issn":"2222-2227"`, file) == not_held

  without_issn = catalog_of(sources, [dotless, journal_of("Tip", [`{"date":2020}`])])
  expect catalog_file.parse(without_issn) fails catalog_file.Mistake { place: "journals[1]", .. }
}

test "an issn beside a shared title says which journal is meant" {
  (issn, expected) = each(
    (`"11111119"`, not_held),
    (`"1234-5679"`, unknown_journal),
    (`"n/a"`, unknown_journal),
    (`""`, needs("issn")),
    (" null ", needs("issn")),
  )
  expect answer("Field Notes", `"volume":7,"issn":` + issn) == expected
}

test "a title isn't answered for if another journal's issn is beside it" {
  expect answer("Pond Life", `"date":2025,"issn":"2222-2227"`) == unknown_journal
}

test "any other issn changes nothing beside a title that only one journal has had" {
  issn = each(`"2434-561X"`, `"0000-0000"`, `"n/a"`, `["1234-5679"]`, `"\ud800"`, "1e999")
  expect answer("Pond Life", `"date":2025,"issn":` + issn)
    == available("Publisher Direct", "https://pd.example/fe")
}

test "a title that's spelled like an ISSN isn't a listed one" {
  journals = [journal_of("1234-5679", []), journal_of("J", [`{"date":2020}`])]
  file = catalog_of([source_of([holding_of("J")])], journals)
  expect answer("J", `"issn":"1234-5679"`, file) == available()
}

// Finding the issues.

test "details that fit no issue, or contradict each other, find nothing" {
  expect answer("Pond Life", `"volume":99`) == unknown_issue
  expect answer("Pond Life", `"date":"2023","volume":"2"`) == unknown_issue
}

test "a year with a gap needs the issue, which then decides it" {
  expect answer("Pond Life", `"date":"2024"`) == needs("issue")
  expect answer("Pond Life", `"date":"2024","issue":2`) == not_held
  expect answer("Pond Life", `"date":"2024","issue":4`) == available("Print Stacks")
}

test "an issue that the catalog numbers with a float isn't overlooked" {
  covers: List<Text> = [
    `{"date":"2023-03","volume":1,"issue":1}`,
    `{"date":"2025-03","volume":1,"issue":1.0}`,
  ]
  file = catalog_of_run(covers, `"to":{"date":2024}`)
  expect answer("J", `"volume":1,"issue":1`, file) == needs("date")
}

test "a missing double issue that runs into the new year is found by either number" {
  covers: List<Text> = [
    `{"date":"2020-12-21","issue":51}`,
    `{"date":"2020-12-28/2021-01-04","issue":"52/1"}`,
    `{"date":"2021-01-11","issue":2}`,
    `{"date":"2021-12-27","issue":52}`,
  ]
  weekly = catalog_of_run(covers, `"missing":[{"date":"2020-12-28"}]`)
  expect answer("J", `"date":2021,"issue":52`, weekly) == needs("date")
  expect answer("J", `"date":2021,"issue":1`, weekly) == not_held
  expect answer("J", `"date":2021,"issue":"52-1"`, weekly) == not_held
  expect answer("J", `"date":2020,"issue":52`, weekly) == not_held
  expect answer("J", `"date":"2021-12","issue":52`, weekly) == available()
}

test "the parts of one number don't mean each other" {
  covers: List<Text> = [
    `{"date":"2020-10-01","issue":"10/1"}`,
    `{"date":"2020-10-15","issue":"10/2"}`,
  ]
  parts = catalog_of_run(covers, `"missing":[{"issue":"10/2"}]`)
  expect answer("J", `"issue":"10/1"`, parts) == available()
  expect answer("J", `"issue":"10/2"`, parts) == not_held
  expect answer("J", `"issue":10`, parts) == needs("issue")
  expect answer("J", `"issue":5`, parts) == unknown_issue
}

test "an issue that's written with its year is just its number" {
  covers = List.filled_by(4, at => `{"date":2020,"issue":"` + "{at + 1}" + `/2020"}`)
  quarterly = catalog_of_run(covers, `"missing":[{"issue":2}]`)
  expect answer("J", each(`"issue":"3/2020"`, `"issue":3`, `"issue":"3/1999"`), quarterly)
    == available()
  expect answer("J", `"issue":"2/2020"`, quarterly) == not_held
  expect answer("J", `"issue":77`, quarterly) == unknown_issue
}

fn cover(date: Str, field: Str, label: Str) -> Text {
  `{"date":` + "{json.quote(date)},{json.quote(field)}:{json.quote(label)}}"
}

test "a double issue isn't overlooked, whatever joins its numbers, and with or without its year" {
  double = each("3-4/2020", "3/4/2020", "3 & 4", "3+4", "3 AND 4", "3—4", "3&4/2020")
  covers = List.filled_by(4, at => cover("2019", "issue", "{at + 1}/2019"))
    + ["1/2020", "2/2020", double].map(issue => cover("2020", "issue", issue))
  to_2019 = catalog_of_run(covers, `"to":{"date":2019}`)
  expect answer("J", each(`"issue":3`, `"date":"2019/2020","issue":4`), to_2019) == needs("date")

  cited = `"date":2020,"issue":` + each("3", `"3-4"`, `"3-4/2020"`)
  expect answer("J", cited, to_2019) == not_held
  expect answer("J", cited, catalog_of_run(covers)) == available()
}

test "a triple issue and a falling pair with its year are read, but numbers that skip are a name" {
  covers = [
    ("2020-01", "1"),
    ("2020-04", "2/3/4"),
    ("2020-07", "5 & 7"),
    ("2020-12", "52/1/2021"),
  ].map(((date, issue)) => cover(date, "issue", issue))
  file = catalog_of_run(covers, `"to":{"date":"2020-07"}`)
  expect answer("J", each(`"issue":3`, `"issue":"5 & 7"`), file) == available()
  expect answer("J", each(`"issue":5`, `"issue":6`), file) == unknown_issue
  expect answer("J", each(`"issue":52`, `"issue":"52/1"`), file) == not_held
}

test "a double volume is read as a double issue is, but not with a year after it" {
  file = catalog_of_run([cover("2019", "volume", "1 & 2"), cover("2020", "volume", "3-4/2020")])
  expect answer("J", each(`"volume":2`, `"volume":"3-4/2020"`), file) == available()
  expect answer("J", `"volume":3`, file) == unknown_issue
}

test "a pair of equal numbers is just that number, and an en dash in a name isn't a hyphen" {
  covers = [
    cover("2020-01", "issue", "2/1"),
    cover("2020-02", "issue", "2/2"),
    cover("2020-03", "issue", "Suppl-A"),
  ]
  file = catalog_of_run(covers, `"from":{"date":"2020-02"}`)
  expect answer("J", `"issue":"2/1"`, file) == not_held
  expect answer("J", each(`"issue":"2/2"`, `"issue":2`), file) == needs("date")
  expect answer("J", `"issue":"SUPPL—A"`, file) == available()
  expect answer("J", `"issue":"Suppl–A"`, file) == unknown_issue
}

// Embargoes.

test "an embargoed article has a source and a date" {
  expect answer("1111-1119", `"volume":8`) == embargoed("Scholars Archive", "2027-06-01")
}

fn annual_under(embargo: Str) -> Text {
  catalog_of_run([`{"date":2027}`, `{"date":2028}`], `"embargo":` + json.quote(embargo))
}

test "an embargo of length zero doesn't hold an annual back, though one of a day does" {
  next_year = embargoed("Vendor", "2028-01-01")
  annual = annual_under(each("P0D", "P0M", "P0Y"))
  expect answer("J", `"date":2027`, annual) == available()
  expect answer("J", `"date":2028`, annual) == next_year
  expect answer("J", `"date":2027`, annual_under("P1D")) == next_year
}

// Links.

test "an available answer has its holding's link, and no other status has one" {
  expect answer("Pond Life", `"date":"2025"`)
    == available("Publisher Direct", "https://pd.example/fe")
  expect answer("Pond Life", `"date":"2023"`) == available("Print Stacks")
  expect answer("Pond Life", `"date":"2024"`) == needs("issue")
  expect reply(request_for([citation_of("Pond Life", `"date":"2023"`)], "Lakeside"))
    == reply_with([embargoed("Scholars Archive", "2028-01-01")])
}

test "holdings that only cover a citation together give no link" {
  file = catalog_of([
    source_of([
      holding_of("Pond Life", `"to":{"date":2024}`, url: "https://v.example/old"),
      holding_of("Pond Life", `"from":{"date":2025}`, url: "https://v.example/new"),
    ]),
  ])
  expect answer("Pond Life", `"date":"2023"`, file) == available(url: "https://v.example/old")
  expect answer("Pond Life", `"date":"2026"`, file) == available(url: "https://v.example/new")
  expect answer("Pond Life", `"date":"2024/2025"`, file) == available()
}

test "the link is from the first holding that has one and serves the citation today" {
  file = catalog_of([
    source_of([
      holding_of("Pond Life"),
      holding_of("Pond Life", `"embargo":"P2Y"`, url: "https://v.example/a"),
      holding_of("Pond Life", url: "https://v.example/b"),
    ]),
  ])
  expect answer("Pond Life", `"date":"2025"`, file) == available(url: "https://v.example/a")
  expect answer("Pond Life", `"date":"2026"`, file) == available(url: "https://v.example/b")
}

test "a source isn't preferred for its link, and doesn't lend it to another" {
  file = catalog_of([
    source_of([holding_of("Pond Life", `"to":{"date":2024}`)], name: "Stacks"),
    source_of([holding_of("Pond Life", url: "http://v.example/j")]),
  ])
  expect answer("Pond Life", `"date":"2024"`, file) == available("Stacks")
  expect answer("Pond Life", `"date":"2025"`, file) == available(url: "http://v.example/j")
}

// The size of a reply.

test "a short request for a long reply is told exactly how far to pad itself" {
  request = request_for(List.filled(50, `{}`))
  full = reply_with(List.filled(50, invalid("journal is needed")))
  refusal = `{"id":"q","error":"needs_padding","pad_to":841}`
  expect reply(request) == refusal
  expect reply(request.pad_end(840)) == refusal
  expect reply(request.pad_end(841)) == full
}

test "even the shortest request has room for a refusal" {
  expect reply(`{"citations":0}`) is some(text) and text.contains("needs_padding")
}

test "the longest reply fits in a datagram" {
  name = "\u{1}".repeat(100)  // Each of its bytes takes six in JSON.
  source = source_of([holding_of("1111-1119", `"embargo":"P6M"`)], name: name)
  request = request_for(List.filled(50, citation_of("1111-1119", `"volume":8`)), id: name)
  sent = try reply(request.pad_end(65_507), catalog_of([source]))
  expect sent.count("available_on") == 50 and sent.size <= 65_507
}

const sign_in: Text = "https://login.example/?to=" + "a".repeat(1500)

test "a long link needs padding, and is then sent whole" {
  file = catalog_of([source_of([holding_of("Pond Life", url: sign_in)])])
  request = request_for([citation_of("Pond Life", `"date":"2025"`)])
  refusal = json.decode<Reply>(try reply(request, file))
  expect request.size < 200 and refusal.error == :needs_padding
  expect reply(request.pad_end(try refusal.pad_to), file) == reply_with([available(url: sign_in)])
}

test "links that would overflow a datagram are left out, and every answer is still sent" {
  file = catalog_of([source_of([holding_of("Pond Life", url: sign_in)])])
  request = request_for(List.filled(50, citation_of("Pond Life", `"date":"2025"`)))
  pad_to = try json.decode<Reply>(try reply(request, file)).pad_to
  sent = try reply(request.pad_end(pad_to), file)
  expect sent == reply_with(List.filled(41, available(url: sign_in)) + List.filled(9, available()))
  expect sent.size <= 65_507 and pad_to == sent.size.ceil_div(3)
}

test "a link is kept if it fits to the byte, and one that doesn't fit crowds out no other" {
  short = "https://v.example/new"
  short_size = available(url: short).size - available().size
  start = "https://v.example/" + each("", "é", `"`, "\u{1}").repeat(1000)
  used = reply_with([available(url: start), available()]).size
  (spare, has_long, has_short) = each(
    (short_size, true, true),
    (short_size - 1, true, false),
    (0, true, false),
    (-1, false, true),
    (-200_000, false, true),
  )
  long = start + "a".repeat(65_507 - used - spare)
  file = catalog_of([
    source_of([
      holding_of("Pond Life", `"to":{"date":2024}`, url: long),
      holding_of("Pond Life", url: short),
    ]),
  ])
  request = request_for([
    citation_of("Pond Life", `"date":"2023"`),
    citation_of("Pond Life", `"date":"2026"`),
  ])
  expect reply(request.pad_end(21_836), file) == reply_with([
    available(url: if has_long { long } else { "" }),
    available(url: if has_short { short } else { "" }),
  ])
}
