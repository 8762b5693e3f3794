// The wire format. A request is one datagram of JSON, and so is its reply.
import format
import json { Json }
import ./catalog { Catalog }
import ./issues { Details }
import ./lookup { Answer, Citation }

const max_citations = 50

type RequestId = Text where it.size <= 100

// Citations are decoded one at a time, so that a bad one doesn't spoil the others.
data Request is Json { id: RequestId?, citations: List<json.RawJson> }
data CitationJson is Json { journal: Text, details: format.Flat<Details> }

data Reply is Json {
  id: Text?,
  answers: List<AnswerJson>? = none,
  error: Refusal? = none,
  reason: Text? = none,
}

type Refusal = bad_request | too_many_citations
type Status = needs_detail | not_held | unknown_journal | unknown_issue | invalid
data AnswerJson { status: Status, detail: Text? = none, reason: Text? = none }

// Returns the reply to a datagram, or none if it isn't a JSON object with citations. No reply is
// one of those, so two servers can't be tricked into answering each other forever.
pub fn respond(known: Catalog, datagram: [u8]) -> Text? {
  message = json.parse(datagram) catch _ { return none }
  if not message.at("citations").has_value() { return none }
  request = message.root().decode<Request>() catch e {
    id = if message.at("id").as_text() is some(text) { RequestId.of(text) } else { none }
    return json.encode(Reply { id, error: :bad_request, reason: explain(e) })
  }

  json.encode(reply_to(known, request))
}

fn reply_to(known: Catalog, request: Request) -> Reply {
  Request { id, citations } = request
  if citations.size > max_citations { return Reply { id, error: :too_many_citations } }
  Reply { id, answers: citations.map(citation => answer_citation(known, citation)) }
}

fn answer_citation(known: Catalog, raw: json.RawJson) -> AnswerJson {
  CitationJson { journal, details } = raw.decode<CitationJson>() catch e {
    return AnswerJson { status: :invalid, reason: explain(e) }
  }

  answer_json(lookup.answer(known, Citation { journal, details: details.value }))
}

fn answer_json(answer: Answer) -> AnswerJson {
  match answer {
    :needs_issn => AnswerJson { status: :needs_detail, detail: "issn" }
    :not_held => AnswerJson { status: :not_held }
    :unknown_journal => AnswerJson { status: :unknown_journal }
    :unknown_issue => AnswerJson { status: :unknown_issue }
  }
}

fn explain(error: json.Error) -> Text {
  if error.path.is_empty() { "{error.reason}" } else { "{error.path} {error.reason}" }
}
