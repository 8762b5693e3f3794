// Reads a request, which is one datagram of JSON, and works out what to send back. There are three
// layers, each of which calls the next:
// - text_to_send encodes the reply, and keeps it within the limits on size.
// - reply_to_datagram decodes the request, and refuses a malformed one.
// - reply_to_request finds the institution, and answers each citation.
import format
import json { Json }
import time { Date }
import unicode
import ./catalog { Catalog, Institution }
import ./issues { Details }
import ./lookup { Citation, CitedIssn }
import ./names { Issn }
import ./reply { AnswerJson, Reply, answer_json }

pub const max_citations = 50

// A sender's address can be forged, so large replies to small requests could flood someone else.
// This is the ratio that QUIC allows for an address that it hasn't checked.
const max_amplification = 3

type RequestId = Text where it.size <= 100

// Just enough of a request to recognize it, and to address a refusal.
data Envelope is Json { id: json.RawJson?, citations: json.RawJson }

// Citations are decoded one at a time, so that a bad one doesn't spoil the others.
pub data Request is Json { id: RequestId?, institution: Text, citations: List<json.RawJson> }
data CitationJson is Json { journal: Text, issn: json.RawJson?, details: format.Flat<Details> }

// Returns none if the datagram isn't a request, or is too short even to be asked for padding.
pub fn text_to_send(known: Catalog, datagram: [u8], today: Date) -> Text? {
  claim if result is some(sent) { sent.size <= 3 * datagram.size }

  // What's sent is the reply as it's fitted to a datagram, or else asks for enough padding to get
  // it.
  claim if reply_to_datagram(known, datagram, today) is some(whole) {
    if whole.encode_to_fit().size <= 3 * datagram.size {
      result == whole.encode_to_fit()
    } else if result is some(sent) {
      json.try_decode<Reply>(sent) is some(short)
        and short.id == whole.id
        and short.answers is none
        and short.error == :needs_padding
        and short.pad_to is some(padded)
        and whole.encode_to_fit().size <= 3 * padded
    }
  } else {
    result is none
  }

  reply = try reply_to_datagram(known, datagram, today)
  text = reply.encode_to_fit()
  allowance = max_amplification * datagram.size
  if text.size <= allowance { return text }

  pad_to = text.size.ceil_div(max_amplification)
  refusal = json.encode(Reply { id: reply.id, error: :needs_padding, pad_to })
  if refusal.size <= allowance { refusal } else { none }
}

// Returns none unless the datagram is a JSON object with citations. No reply is one of those, so
// two servers can't be tricked into answering each other forever.
fn reply_to_datagram(known: Catalog, datagram: [u8], today: Date) -> Reply? {
  claim if json.decode<Envelope>(datagram) fails _ {
    result is none
  } else if json.decode<Request>(datagram) returns request {
    result == reply_to_request(known, request, today)
  } else {
    result is some(refusal) and refusal.error == :bad_request and refusal.answers is none
  }

  envelope = json.decode<Envelope>(datagram) catch _ { return none }
  request = json.decode<Request>(datagram) catch e {
    id = if envelope.id is some(raw) { json.try_decode<RequestId>(raw.text()) } else { none }

    // The library's reason for a null list is advice to a programmer.
    reason = if e.path == "citations" { "citations must be a list" } else { explain(e) }
    return Reply { id, error: :bad_request, reason }
  }

  reply_to_request(known, request, today)
}

fn reply_to_request(known: Catalog, request: Request, today: Date) -> Reply {
  // Each citation gets its own answer, in its own place.
  claim if known.institution_named(request.institution) is some(asker)
      and request.citations.size <= 50 {
    result.error is none
      and result.answers is some(answers)
      and answers.size == request.citations.size
      and every at, citation in request.citations {
        answers[at] == answer_citation(known, asker, citation, today)
      }
  } else {
    result.error is not none and result.answers is none
  }

  claim result.id == request.id

  Request { id, institution, citations } = request
  if citations.size > max_citations { return Reply { id, error: :too_many_citations } }
  asker = known.institution_named(institution) else return Reply { id, error: :unknown_institution }
  Reply { id, answers: citations.map(citation => answer_citation(known, asker, citation, today)) }
}

fn answer_citation(
  known: Catalog,
  asker: Institution,
  raw: json.RawJson,
  today: Date,
) -> AnswerJson {
  claim if json.decode_strict<CitationJson>(raw.text(), ignores_unknown_names: true) returns cited {
    result.meaning() == lookup.answer(
      known,
      asker,
      Citation {
        journal: cited.journal,
        issn: read_issn(cited.issn),
        details: cited.details.value,
      },
      today,
    )
  } else {
    result.status == :invalid
  }

  citation = read_citation(raw) catch e {
    return AnswerJson { status: :invalid, reason: explain(e) }
  }

  answer_json(lookup.answer(known, asker, citation, today))
}

pub fn read_citation(raw: json.RawJson) -> Citation {
  cited = json.decode_strict<CitationJson>(raw.text(), ignores_unknown_names: true)
  Citation { journal: cited.journal, issn: read_issn(cited.issn), details: cited.details.value }
}

// No value is refused, since databases put all sorts of things in this field.
fn read_issn(field: json.RawJson?) -> CitedIssn {
  raw = field else return :left_out
  if raw.text() == "null" { return :left_out }
  text = json.try_decode<Text>(raw.text()) else return :malformed
  if unicode.trim(text).is_empty() { return :left_out }
  :well_formed(Issn.read(text) else return :malformed)
}

fn explain(error: json.Error) -> Text {
  if error.path.is_empty() { "{error.reason}" } else { "{error.path} {error.reason}" }
}
