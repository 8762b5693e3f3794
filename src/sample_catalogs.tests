// The catalog files that tests load: the demo, and any other from `catalog_of`.
import json

pub const demo: Str = embed "../demo/catalog.json"

data DemoOutline is json.Json { journals: List<json.RawJson> }

fn demo_journals() -> List<Text> {
  outline = json.try_decode<DemoOutline>(demo) else panic("the demo has journals")
  outline.journals.map(journal => copy journal.text())
}

// Its one institution has all of the sources, and prefers them in this order.
pub fn catalog_of(
  sources: [SampleSource],
  journals: List<Text> = demo_journals(),
  institution: Str = "Northfield",
) -> Text {
  names = sources.map(source => json.quote(source.name))
  object([
    list_member("journals", journals),
    list_member("sources", sources.map(source => source.written())),
    list_member("institutions", [
      object([text_member("name", institution), list_member("sources", names)]),
    ]),
  ])
}

// This is short for a catalog whose one journal, J, is held by Vendor on these terms.
pub fn catalog_of_run(covers: [Text], terms: Str = "") -> Text {
  catalog_of([source_of([holding_of("J", terms)])], [journal_of("J", covers)])
}

// Each cover is an issue's JSON.
pub fn journal_of(title: Str, covers: [Text], issns: [Str] = []) -> Text {
  object([
    list_member("titles", [json.quote(title)]),
    list_member("issns", issns.map(issn => json.quote(issn))),
    list_member("issues", covers),
  ])
}

pub data SampleSource { name: Text, holdings: List<Text>?, kbart: Text }

pub fn source_of(
  take holdings: List<Text>? = none,
  kbart: Str = "",
  name: Str = "Vendor",
) -> SampleSource {
  SampleSource { name, holdings, kbart }
}

fn SampleSource.written(self) -> Text {
  holdings = if @holdings is some(listed) { list_member("holdings", listed) } else { "" }
  object([text_member("name", @name), holdings, text_member("kbart", @kbart)])
}

// `terms` are the holding's other members, in JSON.
pub fn holding_of(journal: Str, terms: Str = "", url: Str = "") -> Text {
  object([text_member("journal", journal), terms, text_member("url", url)])
}

// Makes the covers of this many yearly issues, from 1800 on.
pub fn yearly_covers(count: Size) -> List<Text> {
  List.filled_by(count, at => `{"date":` + "{1800 + at}}")
}

// Makes a JSON object of the members that aren't empty.
pub fn object(members: [Text]) -> Text {
  `{` + members.filter(member => not member.is_empty()).join(",") + `}`
}

// It's empty if `text` is, so that `object` leaves it out.
pub fn text_member(name: Str, text: Str) -> Text {
  if text.is_empty() { "" } else { "{json.quote(name)}:{json.quote(text)}" }
}

pub fn list_member(name: Str, items: [Text]) -> Text { "{json.quote(name)}:[{items.join(",")}]" }
