// A slow, plain model of the catalog, written from SPEC.md and NOTES.md. It must share no code with
// the server, which only sees the JSON that's written here. draw.tests makes its values.
import json { Json }
import time { Date }

pub data Stamp { text: Text, first: Date, last: Date }

// A volume or an issue, with all that it answers to. So "3-4" has the parts "3" and "4".
// `falls` is for an issue such as "52/1".
pub data Tag { text: Text, parts: List<Text>, falls: Bool = false }

// What an issue's cover, a citation or the end of a range says.
pub data Cover { date: Stamp? = none, volume: Tag? = none, issue: Tag? = none }

pub const questions: List<Text> = ["date", "volume", "issue"]

// Returns the citation of a reader who has copied one more detail from their issue's cover.
pub fn Cover.adding(self, question: Str, meant: Cover) -> Cover {
  match question {
    "date" => Cover { ..self, date: meant.date }
    "volume" => Cover { ..self, volume: meant.volume }
    "issue" => Cover { ..self, issue: meant.issue }
    else => panic("no cover has a {question}")
  }
}

fn tag_fits(cited: Tag?, printed: Tag?) -> Bool {
  wanted = cited else return true
  tag = printed else return false
  if wanted.falls { tag.parts == wanted.parts } else { share_a_part(wanted, tag) }
}

fn share_a_part(a: Tag?, b: Tag?) -> Bool {
  a is some(one) and b is some(other) and one.parts.any(part => other.parts.has(part))
}

pub fn Cover.stamp(self) -> read Stamp { @date else panic("an issue has a date") }

fn Cover.fits(self, printed: Cover) -> Bool {
  (first, last) = (printed.stamp().first, printed.stamp().last)
  not (@date is some(cited) and (cited.last < first or last < cited.first))
    and tag_fits(@volume, printed.volume)
    and tag_fits(@issue, printed.issue)
}

// Returns whether the reader of each of these issues could rule out another by answering.
pub fn is_fair(question: Str, possible: [Cover]) -> Bool {
  possible.all(meant => not possible.all(other => Cover {}.adding(question, meant).fits(other)))
}

// A run is sound if it's oldest first, and there's a fair question for any choice among its issues.
pub fn is_sound_run(run: [Cover]) -> Bool {
  var choices: List<List<Cover>> = [[]]
  for at, cover in run {
    if run[..at].any(earlier => cover.stamp().last < earlier.stamp().first) { return false }
    choices.append(choices.map(choice => choice + [cover]))
  }

  choices.all(choice => choice.size < 2 or questions.any(question => is_fair(question, choice)))
}

pub data Stretch { from: Cover, to: Cover }
pub data Wall { length: Int, unit: Text }

// `journal` is the name by which the catalog refers to the journal at `serial`.
pub data Deal {
  serial: Size,
  journal: Text,
  range: Stretch,
  missing: List<Cover>,
  gaps: List<Stretch>,
  r_wall: Wall?,
  p_wall: Wall?,
  url: Text?,
}

fn is_link(text: Str) -> Bool {
  (scheme, rest) = text.cut_text("://")
  rest is not none and ["http", "https"].has(scheme.lower_ascii())
}

fn Cover.names_issues(self) -> Bool { @volume is not none or @issue is not none }

// `day` is a day of the issue at `at`.
fn Stretch.has(self, run: [Cover], at: Size, day: Date) -> Bool {
  @has_begun(run, at, day) and @has_not_ended(run, at, day)
}

fn Stretch.has_begun(self, run: [Cover], at: Size, day: Date) -> Bool {
  if @from.names_issues() { return run[..at + 1].any(cover => @from.fits(cover)) }
  not (@from.date is some(date) and day < date.first)
}

fn Stretch.has_not_ended(self, run: [Cover], at: Size, day: Date) -> Bool {
  if @to.names_issues() { return run[at..].any(cover => @to.fits(cover)) }
  not (@to.date is some(date) and date.last < day)
}

fn Stretch.touches(self, run: [Cover], at: Size) -> Bool {
  date = run[at].stamp()
  date.first.through(date.last).any(day => @has(run, at, day))
}

fn Deal.lost(self) -> List<Stretch> {
  @gaps + @missing.map(cover => Stretch { from: cover, to: cover })
}

// An end that names issues has to name some, all together, and no number twice. "10/1" and "10/2"
// only count as that if the end gives an issue.
fn Cover.is_one_place(self, run: [Cover]) -> Bool {
  if not @names_issues() { return true }
  first = run.find_where(cover => @fits(cover)) else return false
  last = run.find_last_where(cover => @fits(cover)) else return false
  named = run[first..last + 1]
  named.all(cover => @fits(cover)) and every at, a in named {
    named[..at].all(b => {
      a.issue is none
        or not share_a_part(a.issue, b.issue)
        or (@issue is none and not tag_fits(a.issue, b.issue) and not tag_fits(b.issue, a.issue))
        or (@volume is not none and not tag_fits(a.volume, b.volume))
    })
  }
}

fn Stretch.is_sound(self, run: [Cover]) -> Bool {
  if not (@from.is_one_place(run) and @to.is_one_place(run)) { return false }
  if @from.names_issues() {
    return @touches(run, run.find_where(cover => @from.fits(cover)) else 0)
  }

  if @to.names_issues() {
    return @touches(run, run.find_last_where(cover => @to.fits(cover)) else 0)
  }

  not (@from.date is some(start) and @to.date is some(end) and end.last < start.first)
}

pub fn Deal.is_sound(self, run: [Cover]) -> Bool {
  @range.is_sound(run)
    and @r_wall?.length != 0
    and not (@url is some(text) and not is_link(text))
    and @lost().all(gap => gap.is_sound(run) and any at in 0..run.size { gap.touches(run, at) })
}

pub data Serial { titles: List<Text>, issn: Text, run: List<Cover> }
pub data Vendor { name: Text, deals: List<Deal> }
pub data Library { name: Text, vendors: List<Vendor> }  // The most preferred comes first.

pub data World { serials: List<Serial>, vendors: List<Vendor> = [], libraries: List<Library> = [] }

// A row of a KBART file. Of `deal`, it has only the range, the walls and the url.
pub data Listing { title: Text, identifiers: List<Text>, depth: Text, deal: Deal }

// Returns the holding that a row stands for, or none if it's skipped.
pub fn World.deal_for(self, vendor: Vendor, row: Listing) -> Deal? {
  [serial] = positions(@serials, serial => {
    if row.identifiers == ["", ""] {
      serial.titles.has(row.title)
    } else {
      row.identifiers.has(serial.issn)
    }
  }) else return none

  if not ["", "fulltext"].has(row.depth.lower_ascii()) { return none }
  if vendor.deals.any(own => own.serial == serial) { return none }

  Serial { issn, run, .. } = @serials[serial]
  from = row.deal.range.from.undated_if_in(1)
  to = row.deal.range.to.undated_if_in(9999)
  range = Stretch { from: from.as_end(run), to: to.issue_of_day(run) else to.as_end(run) }
  cell = row.deal.url?.trim() else ""
  url: Text? = if is_link(cell) { cell } else { none }
  deal = Deal { ..row.deal, serial, journal: issn, range, missing: [], gaps: [], url }
  if deal.is_sound(run) { deal } else { none }
}

fn Cover.undated_if_in(self, year: Int) -> Cover {
  date = @date else return self
  if [date.first, date.last].all(day => day.year == year) {
    Cover { ..self, date: none }
  } else {
    self
  }
}

fn Cover.as_end(self, run: [Cover]) -> Cover {
  date = @date else return self
  if not @names_issues() { return self }

  years = Stamp {
    text: "{date.first.year}/{date.last.year}",
    first: Date { ..date.first, month: 1, day: 1 },
    last: Date { ..date.last, month: 12, day: 31 },
  }

  vague = Cover { ..self, date: years }
  later = run.count(cover => date.last < cover.stamp().first)
  earlier = run.count(cover => cover.stamp().last < date.first)
  if run.any(cover => vague.fits(cover)) or max(later, earlier) < run.size {
    vague
  } else {
    Cover { date }
  }
}

fn Cover.issue_of_day(self, run: [Cover]) -> Cover? {
  day = try Date.parse((try @date).text)
  [at] = positions(run, cover => cover.stamp().first == day) else return none
  if @names_issues() { none } else { run[at] }
}

// Every drawn issue is dated within these days, and every wall passes it within them.
const calendar: List<Date> =
  Date { year: 2019, month: 1, day: 1 }.through(Date { year: 2032, month: 1, day: 1 })

// A wall reaches over this day, month or year and those just before it.
fn Wall.reaches(self, published: Date, today: Date) -> Bool {
  if @length == 0 { return false }
  oldest = match @unit {
    "D" => today.plus_days(1 - @length)
    "M" => today.with_day(1).plus_months(1 - @length)
    else => Date.of(today.year + 1 - @length, 1, 1)
  }

  oldest is some(first) and first <= published
}

// It has no days unless it opens before it closes.
data Window { opens: Date, closes: Date? }

fn Window.has(self, day: Date) -> Bool {
  @opens <= day and not (@closes is some(end) and end <= day)
}

// Returns when this holding lets the issue be read.
fn Deal.window(self, run: [Cover], at: Size) -> Window? {
  date = run[at].stamp()
  if not (@range.has(run, at, date.first) and @range.has(run, at, date.last)) { return none }
  if @lost().any(gap => gap.touches(run, at)) { return none }
  Window {
    opens: first_day_after(
      day => day < date.first or (@p_wall is some(wall) and wall.reaches(date.last, day))
    ),
    closes: @r_wall.map(wall => first_day_after(day => wall.reaches(date.first, day))),
  }
}

fn first_day_after(is_too_soon: fn(Date) -> Bool) -> Date {
  calendar[calendar.partition_point(day => is_too_soon(day))]
}

// A citation's `issn`. `written` is its JSON, and `value` is none if that's null or blank.
pub data IssnField { value: Text?, written: Text }

// `journal` is one of the drawn names, and `spelling` is how the citation has it.
pub data Reference { journal: Text, spelling: Text, issn: IssnField? = none, details: Cover }

fn World.serials_meant(self, cited: Reference) -> List<Size> {
  named =
    positions(@serials, serial => serial.titles.has(cited.journal) or serial.issn == cited.journal)
  issn = cited.issn?.value else return named
  if named.size == 1 and @serials.all(serial => serial.issn != issn) { return named }
  named.filter(at => @serials[at].issn == issn)
}

// An answer, as README.md describes its JSON.
pub data Outcome is Json {
  status: Text,
  source: Text? = none,
  url: Text? = none,
  available_on: Date? = none,
  detail: Text? = none,
}

fn asking(detail: Str) -> Outcome { Outcome { status: "needs_detail", detail } }

// Returns each answer that would be right. There are several only if several questions are fair.
pub fn World.right_answers(self, library: Library, cited: Reference, today: Date) -> List<Outcome> {
  named = @serials_meant(cited)
  if named.is_empty() { return [Outcome { status: "unknown_journal" }] }
  [serial] = named else return [asking("issn")]

  run = @serials[serial].run
  possible = positions(run, cover => cited.details.fits(cover))
  if possible.is_empty() { return [Outcome { status: "unknown_issue" }] }

  // When each vendor serves each of the possible issues.
  windows = library.vendors.map(vendor => {
    deals = vendor.deals.filter(deal => deal.serial == serial)
    possible.map(at => deals.filter_map(deal => deal.window(run, at)))
  })

  if first_to_cover(windows, today) is some(rank) {
    Vendor { name, deals } = library.vendors[rank]
    urls = deals
      .filter(deal => deal.serial == serial)
      .filter(deal => possible.all(at => deal.window(run, at)?.has(today) == true))
      .filter_map(deal => deal.url)
    return [Outcome { status: "available", source: name, url: urls.first() }]
  }

  if settle(library, windows, today) is some(outcome) { return [outcome] }
  fair = questions.filter(question => is_fair(question, possible.map(at => run[at])))
  fair.map(question => asking(question))
}

fn positions<T>(items: [T], is_wanted: fn(T) -> Bool) -> List<Size> {
  var found = List<Size>()
  for at, item in items {
    if is_wanted(item) { found.push(at) }
  }

  found
}

// Answers a citation that isn't available, or returns none if it matters which issue is meant.
fn settle(library: Library, windows: [List<List<Window>>], today: Date) -> Outcome? {
  // These are the days on which something opens, with today for what's open already.
  days = windows
    .flat_map(vendor => vendor.flat_map(issue => issue))
    .filter_map(window => {
      day = if window.opens < today { today } else { window.opens }
      if window.has(day) { day } else { none }
    })
    .sorted()
  if (days.first() else return Outcome { status: "not_held" }) == today { return none }
  for day in days {
    if first_to_cover(windows, day) is some(rank) {
      return Outcome { status: "embargoed", source: library.vendors[rank].name, available_on: day }
    }
  }

  none
}

fn first_to_cover(windows: [List<List<Window>>], day: Date) -> Size? {
  windows.find_where(vendor => vendor.all(issue => issue.any(window => window.has(day))))
}

fn object(members: [Text]) -> Text { `{` + members.join(",") + `}` }
fn member(name: Str, value: Str) -> Text { "\"{name}\":{value}" }
fn array(items: [Text]) -> Text { "[{items.join(",")}]" }

// A year or a plain number is written as a JSON number.
fn scalar(text: Str) -> Text {
  if text.to_float() is none { json.quote(text) } else { text }
}

fn Cover.members(self) -> List<Text> {
  var members = List<Text>()
  if @date is some(date) { members.push(member("date", scalar(date.text))) }
  if @volume is some(volume) { members.push(member("volume", scalar(volume.text))) }
  if @issue is some(issue) { members.push(member("issue", scalar(issue.text))) }
  members
}

fn Cover.written(self) -> Text { object(@members()) }

fn Stretch.written(self) -> Text {
  object([member("from", @from.written()), member("to", @to.written())])
}

fn Deal.embargo(self) -> Text {
  var walls = List<Text>()
  if @r_wall is some(wall) { walls.push("R{wall.length}{wall.unit}") }
  if @p_wall is some(wall) { walls.push("P{wall.length}{wall.unit}") }
  walls.join(";")
}

// An open end is left out.
fn Deal.written(self) -> Text {
  var members: List<Text> = [
    member("journal", json.quote(@journal)),
    member("missing", array(@missing.map(cover => cover.written()))),
    member("gaps", array(@gaps.map(gap => gap.written()))),
  ]

  if @range.from != Cover {} { members.push(member("from", @range.from.written())) }
  if @range.to != Cover {} { members.push(member("to", @range.to.written())) }
  if @embargo() != "" { members.push(member("embargo", json.quote(@embargo()))) }
  if @url is some(text) { members.push(member("url", json.quote(text))) }
  object(members)
}

fn Cover.cells(self) -> Text {
  "{@date?.text else ""}|{@volume?.text else ""}|{@issue?.text else ""}"
}

// Its cells have bars between them. With no url, it stops short of that last column.
pub fn Listing.written(self) -> Text {
  ends = "{@deal.range.from.cells()}|{@deal.range.to.cells()}"
  url = @deal.url.map(text => "|{text}") else ""
  "{@title}|{@identifiers.join("|")}|{ends}|{@deal.embargo()}|{@depth}{url}"
}

fn Serial.written(self) -> Text {
  object([
    member("titles", json.encode(@titles)),
    member("issns", array([json.quote(@issn)])),
    member("issues", array(@run.map(cover => cover.written()))),
  ])
}

fn Vendor.written(self) -> Text {
  holdings = @deals.map(deal => deal.written())
  object([member("name", json.quote(@name)), member("holdings", array(holdings))])
}

fn Library.written(self) -> Text {
  sources = @vendors.map(vendor => json.quote(vendor.name))
  object([member("name", json.quote(@name)), member("sources", array(sources))])
}

pub fn World.file(self) -> Text {
  object([
    member("journals", array(@serials.map(serial => serial.written()))),
    member("sources", array(@vendors.map(vendor => vendor.written()))),
    member("institutions", array(@libraries.map(library => library.written()))),
  ])
}

pub fn Library.request(self, citations: [Reference]) -> Text {
  written = citations.map(cited => {
    var members = cited.details.members() + [member("journal", json.quote(cited.spelling))]
    if cited.issn is some(issn) { members.push(member("issn", issn.written)) }
    object(members)
  })

  object([member("institution", json.quote(@name)), member("citations", array(written))])
}
