// A slow, plain model of the catalog, written from SPEC.md and NOTES.md. It must share no code with
// the server, which only sees the JSON that's written here. draw.tests makes its values.
import json
import time { Date }

pub data Stamp { text: Text, first: Date, last: Date }

// A volume or an issue, with all that it answers to. So "3-4" has the parts "3" and "4".
pub data Tag { text: Text, parts: List<Text> }

// What an issue's cover, a citation or the end of a range says.
pub data Cover { date: Stamp? = none, volume: Tag? = none, issue: Tag? = none }

pub const questions: List<Text> = ["date", "volume", "issue"]

// Returns the citation of a reader who has copied one more detail from their issue's cover.
pub fn Cover.adding(self, question: Str, meant: Cover) -> Cover {
  match question {
    "date" => Cover { ..self, date: meant.date }
    "volume" => Cover { ..self, volume: meant.volume }
    "issue" => Cover { ..self, issue: meant.issue }
    else => panic("no cover has a {question}")
  }
}

fn tag_fits(cited: Tag?, printed: Tag?) -> Bool {
  wanted = cited else return true
  printed is some(tag) and tag.parts.any(part => wanted.parts.has(part))
}

fn Cover.stamp(self) -> read Stamp { @date else panic("an issue has a date") }

fn Cover.fits(self, printed: Cover) -> Bool {
  (first, last) = (printed.stamp().first, printed.stamp().last)
  not (@date is some(cited) and (cited.last < first or last < cited.first))
    and tag_fits(@volume, printed.volume)
    and tag_fits(@issue, printed.issue)
}

// Returns whether the reader of each of these issues could rule out another by answering.
pub fn is_fair(question: Str, possible: [Cover]) -> Bool {
  possible.all(meant => not possible.all(other => Cover {}.adding(question, meant).fits(other)))
}

// A run is sound if it's oldest first, and there's a fair question for any choice among its issues.
pub fn is_sound_run(run: [Cover]) -> Bool {
  var choices: List<List<Cover>> = [[]]
  for at, cover in run {
    if run[..at].any(earlier => cover.stamp().last < earlier.stamp().first) { return false }
    choices.append(choices.map(choice => choice + [cover]))
  }

  choices.all(choice => choice.size < 2 or questions.any(question => is_fair(question, choice)))
}

fn object(members: [Text]) -> Text { `{` + members.join(",") + `}` }
fn member(name: Str, value: Str) -> Text { "\"{name}\":{value}" }
fn array(items: [Text]) -> Text { "[{items.join(",")}]" }

// A year or a plain number is written as a JSON number.
fn scalar(text: Str) -> Text {
  if text.to_u64() is none { json.quote(text) } else { text }
}

fn Cover.members(self) -> List<Text> {
  var members = List<Text>()
  if @date is some(date) { members.push(member("date", scalar(date.text))) }
  if @volume is some(volume) { members.push(member("volume", scalar(volume.text))) }
  if @issue is some(issue) { members.push(member("issue", scalar(issue.text))) }
  members
}

fn Cover.written(self) -> Text { object(@members()) }

pub data Serial { titles: List<Text>, issn: Text, run: List<Cover> }

fn Serial.written(self) -> Text {
  object([
    member("titles", json.encode(@titles)),
    member("issns", array([json.quote(@issn)])),
    member("issues", array(@run.map(cover => cover.written()))),
  ])
}

pub data World { serials: List<Serial> }

pub fn World.file(self) -> Text {
  object([member("journals", array(@serials.map(serial => serial.written())))])
}
