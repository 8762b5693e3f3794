// Reads a request, which is one datagram of JSON, and works out what to send back. There are three
// layers, each of which calls the next:
// - text_to_send encodes the reply, and keeps it within the limits on size.
// - reply_to_datagram decodes the request, and refuses a malformed one.
// - reply_to_request finds the institution, and answers each citation.
import format
import json { Json }
import time { Date }
import unicode
import ./catalog { Catalog, Institution }
import ./issues { Details }
import ./link { Link }
import ./lookup { Answer, Citation, CitedIssn }
import ./names { Issn }

const max_citations = 50

// This lets each citation give only the year of a weekly, and takes a few milliseconds.
const max_ordinary_breadth = 100 * max_citations

// A sender's address can be forged, so large replies to small requests could flood someone else.
// This is the ratio that QUIC allows for an address that it hasn't checked.
const max_amplification = 3

const max_reply_size = 65_507  // This is the most that UDP can carry over IPv4.

type RequestId = Text where it.size <= 100

// Just enough of a request to recognize it, and to address a refusal.
data Envelope is Json { id: json.RawJson?, citations: json.RawJson }

// Citations are decoded one at a time, so that a bad one doesn't spoil the others.
data Request is Json { id: RequestId?, institution: Text, citations: List<json.RawJson> }
data CitationJson is Json { journal: Text, issn: json.RawJson?, details: format.Flat<Details> }

data Reply is Json {
  id: Text?,
  answers: List<AnswerJson>? = none,
  error: Refusal? = none,
  reason: Text? = none,
  pad_to: Int? = none,
}

type Refusal = bad_request | too_many_citations | unknown_institution | needs_padding

type Status =
  | available
  | embargoed
  | needs_detail
  | not_held
  | unknown_journal
  | unknown_issue
  | invalid

data AnswerJson {
  status: Status,
  source: Text? = none,
  url: Link? = none,
  available_on: Date? = none,
  detail: Text? = none,
  reason: Text? = none,
}

// Returns none if the datagram isn't a request, or is too short even to be asked for padding.
pub fn text_to_send(known: Catalog, datagram: [u8], today: Date) -> Text? {
  claim if result is some(sent) { sent.size <= 3 * datagram.size }

  // What's sent is the reply as it's fitted to a datagram, or else asks for enough padding to get
  // it.
  claim if reply_to_datagram(known, datagram, today) is some(whole) {
    if whole.encode_to_fit().size <= 3 * datagram.size {
      result == whole.encode_to_fit()
    } else if result is some(sent) {
      json.try_decode<Reply>(sent) is some(short)
        and short.id == whole.id
        and short.answers is none
        and short.error == :needs_padding
        and short.pad_to is some(padded)
        and whole.encode_to_fit().size <= 3 * padded
    }
  } else {
    result is none
  }

  reply = try reply_to_datagram(known, datagram, today)
  text = reply.encode_to_fit()
  allowance = max_amplification * datagram.size
  if text.size <= allowance { return text }

  pad_to = text.size.ceil_div(max_amplification)
  refusal = json.encode(Reply { id: reply.id, error: :needs_padding, pad_to })
  if refusal.size <= allowance { refusal } else { none }
}

// A reply that's too long can't be sent at all, so it gives up links to keep its answers.
fn Reply.encode_to_fit(self) -> Text {
  claim if @link_bytes() <= 65_507 and json.encode(self).size <= 65_507 {
    result == json.encode(self) and json.try_decode<Reply>(result) == self
  }

  // Links never keep a reply from being sent, and nothing else is lost to make room.
  claim json.try_decode<Reply>(result) is some(sent)
    and sent.lacks_only_links_of(self)
    and if result.size > 65_507 and sent.answers is some(kept) { have_no_links(kept) }

  if @as_datagram() is some(whole) { return whole }
  answers = @answers else return json.encode(self)

  var kept = answers.map(answer => answer.without_link())
  for at, answer in answers {
    invariant lack_only_links(kept, answers)
    invariant have_no_links(kept) or json.encode(Reply { ..self, answers: kept }).size <= 65_507

    kept[at] = answer
    if Reply { ..self, answers: copy kept }.as_datagram() is none {
      kept[at] = answer.without_link()
    }
  }

  json.encode(Reply { ..self, answers: kept })
}

spec fn Reply.lacks_only_links_of(self, whole: Reply) -> Bool {
  full = whole.answers else return self == whole
  @answers is some(kept)
    and self == Reply { ..whole, answers: kept }
    and lack_only_links(kept, full)
}

spec fn lack_only_links(kept: [AnswerJson], full: [AnswerJson]) -> Bool {
  kept.size == full.size and every at, answer in full {
    kept[at] == answer or kept[at] == AnswerJson { ..answer, url: none }
  }
}

spec fn have_no_links(answers: [AnswerJson]) -> Bool {
  every answer in answers { answer.url is none }
}

// Returns its JSON, or none if that's too long. Links that can't fit aren't even encoded.
fn Reply.as_datagram(self) -> Text? {
  if @link_bytes() > max_reply_size { return none }
  text = json.encode(self)
  if text.size <= max_reply_size { text } else { none }
}

fn Reply.link_bytes(self) -> Int {
  answers = @answers else return 0
  answers.sum(answer => answer.url?.size() else 0)
}

fn AnswerJson.without_link(self) -> AnswerJson { AnswerJson { ..self, url: none } }

// Returns whether a request's citations could mean so many issues that it may be slow to answer.
pub fn is_vague(known: Catalog, datagram: [u8]) -> Bool {
  request = json.decode<Request>(datagram) catch _ { return false }
  if request.citations.size > max_citations { return false }

  var breadth = 0
  for raw in request.citations {
    citation = read_citation(raw) catch _ { continue }
    breadth += lookup.breadth(known, citation)
    if breadth > max_ordinary_breadth { return true }
  }

  false
}

// Returns none unless the datagram is a JSON object with citations. No reply is one of those, so
// two servers can't be tricked into answering each other forever.
fn reply_to_datagram(known: Catalog, datagram: [u8], today: Date) -> Reply? {
  claim if json.decode<Envelope>(datagram) fails _ {
    result is none
  } else if json.decode<Request>(datagram) returns request {
    result == reply_to_request(known, request, today)
  } else {
    result is some(refusal) and refusal.error == :bad_request and refusal.answers is none
  }

  envelope = json.decode<Envelope>(datagram) catch _ { return none }
  request = json.decode<Request>(datagram) catch e {
    id = if envelope.id is some(raw) { json.try_decode<RequestId>(raw.text()) } else { none }

    // The library's reason for a null list is advice to a programmer.
    reason = if e.path == "citations" { "citations must be a list" } else { explain(e) }
    return Reply { id, error: :bad_request, reason }
  }

  reply_to_request(known, request, today)
}

fn reply_to_request(known: Catalog, request: Request, today: Date) -> Reply {
  // Each citation gets its own answer, in its own place.
  claim if known.institution_named(request.institution) is some(asker)
      and request.citations.size <= 50 {
    result.error is none
      and result.answers is some(answers)
      and answers.size == request.citations.size
      and every at, citation in request.citations {
        answers[at] == answer_citation(known, asker, citation, today)
      }
  } else {
    result.error is not none and result.answers is none
  }

  claim result.id == request.id

  Request { id, institution, citations } = request
  if citations.size > max_citations { return Reply { id, error: :too_many_citations } }
  asker = known.institution_named(institution) else return Reply { id, error: :unknown_institution }
  Reply { id, answers: citations.map(citation => answer_citation(known, asker, citation, today)) }
}

fn answer_citation(
  known: Catalog,
  asker: Institution,
  raw: json.RawJson,
  today: Date,
) -> AnswerJson {
  claim if json.decode_strict<CitationJson>(raw.text(), ignores_unknown_names: true) returns cited {
    result.meaning() == lookup.answer(
      known,
      asker,
      Citation {
        journal: cited.journal,
        issn: read_issn(cited.issn),
        details: cited.details.value,
      },
      today,
    )
  } else {
    result.status == :invalid
  }

  citation = read_citation(raw) catch e {
    return AnswerJson { status: :invalid, reason: explain(e) }
  }

  answer_json(lookup.answer(known, asker, citation, today))
}

fn read_citation(raw: json.RawJson) -> Citation {
  cited = json.decode_strict<CitationJson>(raw.text(), ignores_unknown_names: true)
  Citation { journal: cited.journal, issn: read_issn(cited.issn), details: cited.details.value }
}

// No value is refused, since databases put all sorts of things in this field.
fn read_issn(field: json.RawJson?) -> CitedIssn {
  raw = field else return :left_out
  if raw.text() == "null" { return :left_out }
  text = json.try_decode<Text>(raw.text()) else return :malformed
  if unicode.trim(text).is_empty() { return :left_out }
  :well_formed(Issn.read(text) else return :malformed)
}

// What a client that follows README.md takes an answer to say, or none if its fields don't add up.
spec fn AnswerJson.meaning(self) -> Answer? {
  if @url is not none and @status != :available { return none }
  match (@status, @source, @available_on, @detail) {
    (:available, some(source), none, none) => :available(source, @url)
    (:embargoed, some(source), some(until), none) => :embargoed(source, until)
    (:needs_detail, none, none, some("date")) => :needs(:date)
    (:needs_detail, none, none, some("volume")) => :needs(:volume)
    (:needs_detail, none, none, some("issue")) => :needs(:issue)
    (:needs_detail, none, none, some("issn")) => :needs_issn
    (:not_held, none, none, none) => :not_held
    (:unknown_journal, none, none, none) => :unknown_journal
    (:unknown_issue, none, none, none) => :unknown_issue
    else => none
  }
}

fn answer_json(answer: Answer) -> AnswerJson {
  claim result.meaning() == answer

  match answer {
    :available(source, url) => AnswerJson { status: :available, source, url }
    :embargoed(source, until) => AnswerJson { status: :embargoed, source, available_on: until }
    :needs(detail) => AnswerJson { status: :needs_detail, detail: detail.name }
    :needs_issn => AnswerJson { status: :needs_detail, detail: "issn" }
    :not_held => AnswerJson { status: :not_held }
    :unknown_journal => AnswerJson { status: :unknown_journal }
    :unknown_issue => AnswerJson { status: :unknown_issue }
  }
}

fn explain(error: json.Error) -> Text {
  if error.path.is_empty() { "{error.reason}" } else { "{error.path} {error.reason}" }
}
