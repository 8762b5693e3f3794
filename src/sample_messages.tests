// The JSON that tests send and expect. It's spelled out here, apart from the code that writes it.
import ./sample_catalogs { list_member, object, text_member }

pub fn request_for(citations: [Text], institution: Str = "Northfield", id: Str = "q") -> Text {
  object([
    text_member("id", id),
    text_member("institution", institution),
    list_member("citations", citations),
  ])
}

// `details` are the citation's other members, in JSON.
pub fn citation_of(journal: Str, details: Str = "") -> Text {
  object([text_member("journal", journal), details])
}

pub fn reply_with(answers: [Text], id: Str = "q") -> Text {
  object([text_member("id", id), list_member("answers", answers)])
}

// Returns what `reply_with` was given to make this reply, or none if it has any other shape.
pub fn answer_in(reply: Str) -> Text? {
  try (try reply.strip_prefix(`{"id":"q","answers":[`)).strip_suffix("]}")
}

pub fn available(source: Str = "Vendor", url: Str = "") -> Text {
  object([`"status":"available"`, text_member("source", source), text_member("url", url)])
}

pub fn embargoed(source: Str, until: Str) -> Text {
  object([
    `"status":"embargoed"`,
    text_member("source", source),
    text_member("available_on", until),
  ])
}

pub fn needs(detail: Str) -> Text {
  object([`"status":"needs_detail"`, text_member("detail", detail)])
}

pub fn invalid(reason: Str) -> Text {
  object([`"status":"invalid"`, text_member("reason", reason)])
}

pub const not_held: Text = `{"status":"not_held"}`
pub const unknown_issue: Text = `{"status":"unknown_issue"}`
pub const unknown_journal: Text = `{"status":"unknown_journal"}`
