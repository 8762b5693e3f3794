// A slow, plain model of the catalog, written from SPEC.md and NOTES.md. It must share no code with
// the server, which only sees the JSON that's written here. draw.tests makes its values.
import json
import time { Date }

pub data Stamp { text: Text, first: Date, last: Date }

// A volume or an issue, with all that it answers to. So "3-4" has the parts "3" and "4".
pub data Tag { text: Text, parts: List<Text> }

// What an issue's cover, a citation or the end of a range says.
pub data Cover { date: Stamp? = none, volume: Tag? = none, issue: Tag? = none }

pub const questions: List<Text> = ["date", "volume", "issue"]

// Returns the citation of a reader who has copied one more detail from their issue's cover.
pub fn Cover.adding(self, question: Str, meant: Cover) -> Cover {
  match question {
    "date" => Cover { ..self, date: meant.date }
    "volume" => Cover { ..self, volume: meant.volume }
    "issue" => Cover { ..self, issue: meant.issue }
    else => panic("no cover has a {question}")
  }
}

fn tag_fits(cited: Tag?, printed: Tag?) -> Bool {
  wanted = cited else return true
  printed is some(tag) and tag.parts.any(part => wanted.parts.has(part))
}

pub fn Cover.stamp(self) -> read Stamp { @date else panic("an issue has a date") }

fn Cover.fits(self, printed: Cover) -> Bool {
  (first, last) = (printed.stamp().first, printed.stamp().last)
  not (@date is some(cited) and (cited.last < first or last < cited.first))
    and tag_fits(@volume, printed.volume)
    and tag_fits(@issue, printed.issue)
}

// Returns whether the reader of each of these issues could rule out another by answering.
pub fn is_fair(question: Str, possible: [Cover]) -> Bool {
  possible.all(meant => not possible.all(other => Cover {}.adding(question, meant).fits(other)))
}

// A run is sound if it's oldest first, and there's a fair question for any choice among its issues.
pub fn is_sound_run(run: [Cover]) -> Bool {
  var choices: List<List<Cover>> = [[]]
  for at, cover in run {
    if run[..at].any(earlier => cover.stamp().last < earlier.stamp().first) { return false }
    choices.append(choices.map(choice => choice + [cover]))
  }

  choices.all(choice => choice.size < 2 or questions.any(question => is_fair(question, choice)))
}

pub data Stretch { from: Cover, to: Cover }
pub data Wall { length: Int, unit: Text }

// `journal` is the name by which the catalog refers to the journal at `serial`.
pub data Deal {
  serial: Size,
  journal: Text,
  range: Stretch,
  missing: List<Cover>,
  gaps: List<Stretch>,
  wall: Wall?,
}

fn Cover.names_issues(self) -> Bool { @volume is not none or @issue is not none }

// `day` is a day of the issue at `at`.
fn Stretch.has(self, run: [Cover], at: Size, day: Date) -> Bool {
  @has_begun(run, at, day) and @has_not_ended(run, at, day)
}

fn Stretch.has_begun(self, run: [Cover], at: Size, day: Date) -> Bool {
  if @from.names_issues() { return run[..at + 1].any(cover => @from.fits(cover)) }
  not (@from.date is some(date) and day < date.first)
}

fn Stretch.has_not_ended(self, run: [Cover], at: Size, day: Date) -> Bool {
  if @to.names_issues() { return run[at..].any(cover => @to.fits(cover)) }
  not (@to.date is some(date) and date.last < day)
}

fn Stretch.touches(self, run: [Cover], at: Size) -> Bool {
  date = run[at].stamp()
  date.first.through(date.last).any(day => @has(run, at, day))
}

fn Deal.lost(self) -> List<Stretch> {
  @gaps + @missing.map(cover => Stretch { from: cover, to: cover })
}

// An end that names issues has to name some, all together, and no number twice.
fn Cover.is_one_place(self, run: [Cover]) -> Bool {
  if not @names_issues() { return true }
  first = run.find_where(cover => @fits(cover)) else return false
  last = run.find_last_where(cover => @fits(cover)) else return false
  named = run[first..last + 1]
  named.all(cover => @fits(cover)) and every at, a in named {
    named[..at].all(b => {
      a.issue is none
        or not tag_fits(a.issue, b.issue)
        or (@volume is not none and not tag_fits(a.volume, b.volume))
    })
  }
}

fn Stretch.is_sound(self, run: [Cover]) -> Bool {
  if not (@from.is_one_place(run) and @to.is_one_place(run)) { return false }
  if @from.names_issues() {
    return @touches(run, run.find_where(cover => @from.fits(cover)) else 0)
  }

  if @to.names_issues() {
    return @touches(run, run.find_last_where(cover => @to.fits(cover)) else 0)
  }

  not (@from.date is some(start) and @to.date is some(end) and end.last < start.first)
}

pub fn Deal.is_sound(self, run: [Cover]) -> Bool {
  @range.is_sound(run)
    and @lost().all(gap => gap.is_sound(run) and any at in 0..run.size { gap.touches(run, at) })
}

fn object(members: [Text]) -> Text { `{` + members.join(",") + `}` }
fn member(name: Str, value: Str) -> Text { "\"{name}\":{value}" }
fn array(items: [Text]) -> Text { "[{items.join(",")}]" }

// A year or a plain number is written as a JSON number.
fn scalar(text: Str) -> Text {
  if text.to_u64() is none { json.quote(text) } else { text }
}

fn Cover.members(self) -> List<Text> {
  var members = List<Text>()
  if @date is some(date) { members.push(member("date", scalar(date.text))) }
  if @volume is some(volume) { members.push(member("volume", scalar(volume.text))) }
  if @issue is some(issue) { members.push(member("issue", scalar(issue.text))) }
  members
}

fn Cover.written(self) -> Text { object(@members()) }

fn Stretch.written(self) -> Text {
  object([member("from", @from.written()), member("to", @to.written())])
}

// An open end is left out.
fn Deal.written(self) -> Text {
  var members: List<Text> = [
    member("journal", json.quote(@journal)),
    member("missing", array(@missing.map(cover => cover.written()))),
    member("gaps", array(@gaps.map(gap => gap.written()))),
  ]

  if @range.from != Cover {} { members.push(member("from", @range.from.written())) }
  if @range.to != Cover {} { members.push(member("to", @range.to.written())) }
  if @wall is some(wall) {
    members.push(member("embargo", "\"P{wall.length}{wall.unit}\""))
  }

  object(members)
}

pub data Serial { titles: List<Text>, issn: Text, run: List<Cover> }

fn Serial.written(self) -> Text {
  object([
    member("titles", json.encode(@titles)),
    member("issns", array([json.quote(@issn)])),
    member("issues", array(@run.map(cover => cover.written()))),
  ])
}

pub data Vendor { name: Text, deals: List<Deal> }

fn Vendor.written(self) -> Text {
  holdings = @deals.map(deal => deal.written())
  object([member("name", json.quote(@name)), member("holdings", array(holdings))])
}

pub data World { serials: List<Serial>, vendors: List<Vendor> = [] }

pub fn World.file(self) -> Text {
  object([
    member("journals", array(@serials.map(serial => serial.written()))),
    member("sources", array(@vendors.map(vendor => vendor.written()))),
  ])
}
