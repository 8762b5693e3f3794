// A reply's JSON, and how it's fitted into one datagram.
import json { Json }
import time { Date }
import ./link { Link }
import ./lookup { Answer }

const max_reply_size = 65_507  // This is the most that UDP can carry over IPv4.

pub data Reply is Json {
  id: Text?,
  answers: List<AnswerJson>? = none,
  error: Refusal? = none,
  reason: Text? = none,
  pad_to: Int? = none,
}

pub type Refusal = bad_request | too_many_citations | unknown_institution | needs_padding

pub type Status =
  | available
  | embargoed
  | needs_detail
  | not_held
  | unknown_journal
  | unknown_issue
  | invalid

pub data AnswerJson {
  status: Status,
  source: Text? = none,
  url: Link? = none,
  available_on: Date? = none,
  detail: Text? = none,
  reason: Text? = none,
}

// What a client that follows README.md takes an answer to say, or none if its fields don't add up.
pub spec fn AnswerJson.meaning(self) -> Answer? {
  if @url is not none and @status != :available { return none }
  match (@status, @source, @available_on, @detail) {
    (:available, some(source), none, none) => :available(source, @url)
    (:embargoed, some(source), some(until), none) => :embargoed(source, until)
    (:needs_detail, none, none, some("date")) => :needs(:date)
    (:needs_detail, none, none, some("volume")) => :needs(:volume)
    (:needs_detail, none, none, some("issue")) => :needs(:issue)
    (:needs_detail, none, none, some("issn")) => :needs_issn
    (:not_held, none, none, none) => :not_held
    (:unknown_journal, none, none, none) => :unknown_journal
    (:unknown_issue, none, none, none) => :unknown_issue
    else => none
  }
}

pub fn answer_json(answer: Answer) -> AnswerJson {
  claim result.meaning() == answer

  match answer {
    :available(source, url) => AnswerJson { status: :available, source, url }
    :embargoed(source, until) => AnswerJson { status: :embargoed, source, available_on: until }
    :needs(detail) => AnswerJson { status: :needs_detail, detail: detail.name }
    :needs_issn => AnswerJson { status: :needs_detail, detail: "issn" }
    :not_held => AnswerJson { status: :not_held }
    :unknown_journal => AnswerJson { status: :unknown_journal }
    :unknown_issue => AnswerJson { status: :unknown_issue }
  }
}

// A reply that's too long can't be sent at all, so it gives up links to keep its answers.
pub fn Reply.encode_to_fit(self) -> Text {
  claim if @link_bytes() <= 65_507 and json.encode(self).size <= 65_507 {
    result == json.encode(self) and json.try_decode<Reply>(result) == self
  }

  // Links never keep a reply from being sent, and nothing else is lost to make room.
  claim json.try_decode<Reply>(result) is some(sent)
    and sent.lacks_only_links_of(self)
    and if result.size > 65_507 and sent.answers is some(kept) { have_no_links(kept) }

  if @as_datagram() is some(whole) { return whole }
  answers = @answers else return json.encode(self)

  var kept = answers.map(answer => answer.without_link())
  for at, answer in answers {
    invariant lack_only_links(kept, answers)
    invariant have_no_links(kept) or json.encode(Reply { ..self, answers: kept }).size <= 65_507

    kept[at] = answer
    if Reply { ..self, answers: copy kept }.as_datagram() is none {
      kept[at] = answer.without_link()
    }
  }

  json.encode(Reply { ..self, answers: kept })
}

spec fn Reply.lacks_only_links_of(self, whole: Reply) -> Bool {
  full = whole.answers else return self == whole
  @answers is some(kept)
    and self == Reply { ..whole, answers: kept }
    and lack_only_links(kept, full)
}

spec fn lack_only_links(kept: [AnswerJson], full: [AnswerJson]) -> Bool {
  kept.size == full.size and every at, answer in full {
    kept[at] == answer or kept[at] == AnswerJson { ..answer, url: none }
  }
}

spec fn have_no_links(answers: [AnswerJson]) -> Bool {
  every answer in answers { answer.url is none }
}

// Returns its JSON, or none if that's too long. Links that can't fit aren't even encoded.
fn Reply.as_datagram(self) -> Text? {
  if @link_bytes() > max_reply_size { return none }
  text = json.encode(self)
  if text.size <= max_reply_size { text } else { none }
}

fn Reply.link_bytes(self) -> Int {
  answers = @answers else return 0
  answers.sum(answer => answer.url?.size() else 0)
}

fn AnswerJson.without_link(self) -> AnswerJson { AnswerJson { ..self, url: none } }
