// Draws the model's values. They come from a few years and numbers, so that they often collide.
import json
import random { Rng }
import time { Date }
import ./model {
  Cover, Deal, IssnField, Library, Listing, Reference, Serial, Stamp, Stretch, Tag, Vendor, Wall,
  World,
}

const shared_title = "Notes"  // Both journals have had it.

pub fn one_of<T: Copy>(edit rng: Rng, items: [T]) -> T { items[rng.below(items.size)] }

// Months are counted from January 2020.
fn first_day(month: Int) -> Date {
  Date.of(2020 + month / 12, 1 + month % 12, 1) else panic("every month has a first day")
}

pub fn shifted(day: Date, days: Int) -> Date {
  day.plus_days(days) else panic("that's far from the calendar's ends")
}

fn months(take text: Text, first: Int, count: Int) -> Stamp {
  Stamp { text, first: first_day(first), last: shifted(first_day(first + count), -1) }
}

// JSON has several ways to write a whole number.
fn numeral(edit rng: Rng, number: Int) -> Text {
  "{number}{one_of(edit rng, ["", "", ".0", ".00"])}"
}

// Returns a day, a month, a season, a year or a pair of years that touches this month.
fn stamp(edit rng: Rng, month: Int) -> Stamp {
  start = first_day(month)
  match rng.below(9) {
    0 | 1 => {
      day = one_of(edit rng, [start, shifted(start, 14), shifted(first_day(month + 1), -1)])
      Stamp { text: "{day}", first: day, last: day }
    }
    2..=4 => months("{start.year_month()}", month, 1)
    5 => months("{start.year_month()}/{first_day(month + 2).year_month()}", month, 3)
    6 | 7 => months(numeral(edit rng, start.year), month - month % 12, 12)
    else => months("{start.year}/{start.year + 1}", month - month % 12, 24)
  }
}

const pair_joiners: List<Text> = ["/", " / ", "-", "–", "—", "\u{2011}"]
const count_joiners: List<Text> = pair_joiners + ["&", " & ", "+", " and ", "AND"]

// Returns a double or a triple that begins with this number.
fn counting_up(edit rng: Rng, first: Int) -> Tag {
  parts = List.filled_by(one_of(edit rng, [2, 2, 3]), at => "{first + at}")
  var text = "{first}"
  for part in parts[1..] { text.add(one_of(edit rng, count_joiners) + part) }
  Tag { text, parts }
}

fn named(text: Str) -> Tag {
  Tag { text, parts: [text.lower_ascii().replace("—", "-").replace("\u{2011}", "-")] }
}

// Usually returns this number, but may count up from it, or return a name or nothing.
fn tag(edit rng: Rng, number: Int) -> Tag? {
  match rng.below(10) {
    0 => none
    1 | 2 => counting_up(edit rng, number)
    3 => named(one_of(edit rng, ["Suppl", "SUPPL"]))
    4 => named(one_of(edit rng, ["Index {number}", "{number} & {number + 2}"]))
    else => Tag { text: numeral(edit rng, number), parts: ["{number}"] }
  }
}

fn joined(edit rng: Rng, parts: [Text]) -> Text { parts.join(one_of(edit rng, pair_joiners)) }

fn falling_numbers(edit rng: Rng, number: Int) -> List<Text> {
  first = number + rng.between(1, 2)
  ["{first}", "{rng.between(1, first - 1)}"]
}

fn year(edit rng: Rng) -> Int { one_of(edit rng, [1500, 2020, 2021, 2999]) }

fn with_year(edit rng: Rng, bare: Tag) -> Tag {
  Tag { ..bare, text: "{bare.text}{one_of(edit rng, ["/", " / "])}{year(edit rng)}" }
}

// Returns a range. Its parts stop at 11, since no higher number is drawn by itself.
fn up_to_year(edit rng: Rng, first: Int, separator: Str) -> Tag {
  Tag {
    text: "{first}{separator}{year(edit rng)}",
    parts: List.filled_by(12 - first, at => "{first + at}"),
  }
}

fn volume_tag(edit rng: Rng, number: Int) -> Tag? {
  match rng.below(16) {
    0 => named(joined(edit rng, falling_numbers(edit rng, number)))
    1 => up_to_year(edit rng, number, "/")
    2 => named(with_year(edit rng, counting_up(edit rng, number)).text)
    else => tag(edit rng, number)
  }
}

fn issue_tag(edit rng: Rng, number: Int) -> Tag? {
  match rng.below(16) {
    0..=2 => {
      parts = falling_numbers(edit rng, number)
      pair = Tag { text: joined(edit rng, parts), parts, falls: true }
      if rng.below(3) == 0 { with_year(edit rng, pair) } else { pair }
    }
    3 | 4 => with_year(edit rng, Tag { text: "{number}", parts: ["{number}"] })
    5 => up_to_year(edit rng, number, one_of(edit rng, ["-", "–", "—"]))
    6 => with_year(edit rng, counting_up(edit rng, number))
    else => tag(edit rng, number)
  }
}

// Returns a run that may be unsound. Its volumes sometimes start again at 1.
pub fn any_run(edit rng: Rng, size: Size) -> List<Cover> {
  var run = List<Cover>(), month = 3, volume = 1, number = 1
  for _ in 0..size {
    run.push(Cover {
      date: stamp(edit rng, month),
      volume: volume_tag(edit rng, volume),
      issue: issue_tag(edit rng, number),
    })

    month = max(0, month + one_of(edit rng, [-3, 0, 1, 3, 6, 8, 12]))
    (volume, number) = match rng.below(6) {
      0 => (1, 1)
      1 | 2 => (volume + 1, 1)
      else => (volume, number + 1)
    }
  }

  run
}

pub fn sound_run(edit rng: Rng) -> List<Cover> {
  size = rng.between(1, 6)
  loop {
    run = any_run(edit rng, size)
    if model.is_sound_run(run) { return run }
  }
}

// Returns some of what's on a cover. The date may be vaguer or more exact than the cover's, and a
// double number may be cut to a single one.
pub fn glimpse(edit rng: Rng, cover: Cover) -> Cover {
  printed = cover.stamp()
  nearby = stamp(edit rng, (printed.first.year - 2020) * 12 + printed.first.month - 1)
  overlaps = nearby.first <= printed.last and printed.first <= nearby.last
  Cover {
    date: one_of(edit rng, [none, none, printed, if overlaps { nearby } else { printed }]),
    volume: glimpse_of_tag(edit rng, cover.volume),
    issue: glimpse_of_tag(edit rng, cover.issue),
  }
}

fn glimpse_of_tag(edit rng: Rng, printed: Tag?) -> Tag? {
  var whole = copy try printed
  if whole.falls { whole.text = joined(edit rng, whole.parts) }
  part = one_of(edit rng, whole.parts)
  one_of(edit rng, [none, none, whole, Tag { text: part, parts: [part] }])
}

// Usually returns part of a listed issue's cover, and otherwise details that may fit nothing.
fn details(edit rng: Rng, run: [Cover]) -> Cover {
  if rng.below(6) > 0 { return glimpse(edit rng, one_of(edit rng, run)) }
  month = rng.below(60)
  (volume, number) = (rng.between(1, 3), rng.between(1, 3))
  glimpse(edit rng, Cover {
    date: stamp(edit rng, month),
    volume: volume_tag(edit rng, volume),
    issue: issue_tag(edit rng, number),
  })
}

fn end(edit rng: Rng, run: [Cover]) -> Cover {
  if rng.below(2) == 0 { Cover {} } else { details(edit rng, run) }
}

// It's sometimes of length zero, which is a mistake.
fn r_wall(edit rng: Rng) -> Wall? {
  match rng.below(7) {
    0 => Wall { length: one_of(edit rng, [0, 1, 31, 366, 730]), unit: "D" }
    1 => Wall { length: rng.below(37), unit: "M" }
    2 => Wall { length: rng.below(5), unit: "Y" }
    else => none
  }
}

fn p_wall(edit rng: Rng) -> Wall? {
  match rng.below(5) {
    0 => Wall { length: one_of(edit rng, [0, 1, 30, 365, 366]), unit: "D" }
    1 => Wall { length: rng.below(19), unit: "M" }
    2 => Wall { length: rng.below(3), unit: "Y" }
    else => none
  }
}

// It's sometimes not a link, or only one when it's trimmed.
fn url(edit rng: Rng) -> Text? {
  start = match rng.below(10) {
    0..=2 => return none
    3 => one_of(edit rng, ["", "ftp://", "http:/", "see http://", " http://"])
    else => one_of(edit rng, ["http://", "https://", "HTTPS://"])
  }

  "{start}v.example/{rng.below(1000)}{one_of(edit rng, ["", "", " ", `?É="%41"`])}"
}

// Returns a holding that may be unsound.
pub fn any_deal(edit rng: Rng, serial: Size, journal: Str, run: [Cover]) -> Deal {
  var missing = List<Cover>(), gaps = List<Stretch>()
  while rng.below(4) == 0 { missing.push(details(edit rng, run)) }
  while rng.below(4) == 0 {
    gaps.push(Stretch { from: details(edit rng, run), to: details(edit rng, run) })
  }

  range = Stretch { from: end(edit rng, run), to: end(edit rng, run) }
  Deal {
    serial,
    journal,
    range,
    missing,
    gaps,
    r_wall: r_wall(edit rng),
    p_wall: p_wall(edit rng),
    url: url(edit rng),
  }
}

fn sound_deal(edit rng: Rng, serials: [Serial]) -> Deal {
  at = rng.below(serials.size)
  serial = serials[at]
  name = one_of(edit rng, serial.titles.filter(title => title != shared_title) + [serial.issn])
  loop {
    deal = any_deal(edit rng, at, respelled(edit rng, name), serial.run)
    if deal.is_sound(serial.run) { return deal }
  }
}

fn respelled(edit rng: Rng, name: Str) -> Text {
  match rng.below(3) {
    0 => name.lower_ascii().replace("-", "")
    1 => " " + name.upper_ascii().replace(" ", "  ")
    else => name
  }
}

// Returns a sound catalog. Each library has some of the vendors, in an order of its own.
pub fn world(edit rng: Rng) -> World {
  serials: List<Serial> = [
    Serial {
      titles: ["Old Name", "New Name", shared_title],
      issn: "1234-5679",
      run: sound_run(edit rng),
    },
    Serial { titles: ["Other", shared_title], issn: "2434-561X", run: sound_run(edit rng) },
  ]

  var vendors = List<Vendor>()
  for number in 0..4 {
    var deals = List<Deal>()
    for _ in 0..rng.below(5) { deals.push(sound_deal(edit rng, serials)) }
    vendors.push(Vendor { name: "Source {number}", deals })
  }

  var libraries = List<Library>()
  for name in ["North", "South"] {
    var chosen = vendors.filter(_ => rng.below(3) > 0)
    rng.shuffle(edit chosen)
    libraries.push(Library { name, vendors: chosen })
  }

  World { serials, vendors, libraries }
}

// Returns a date that's wholly in the year 0001 or 9999, or partly, or not at all.
fn far_stamp(edit rng: Rng) -> Stamp {
  (from, to) = one_of(edit rng, [
    (1, 1),
    (1, 1),
    (9999, 9999),
    (9999, 9999),
    (0, 1),
    (1, 2),
    (2099, 2099),
    (9998, 9999),
  ])
  (first, last) = (Date { year: from, month: 1, day: 1 }, Date { year: to, month: 12, day: 31 })
  one_of(edit rng, [
    Stamp { text: "{first}", first, last: first },
    Stamp { text: "{last}", first: last, last },
    Stamp { text: "{from.zero_pad(4)}/{to.zero_pad(4)}", first, last },
  ])
}

// A vendor may pad an end's date, put a placeholder for it, or cover issues on either side of those
// that are listed.
fn padded(edit rng: Rng, exact: Cover, run: [Cover]) -> Cover {
  if rng.below(6) == 0 { return Cover { ..exact, date: far_stamp(edit rng) } }

  first = (exact.date else return exact).first
  day = match rng.below(8) {
    0..=2 => first
    3 => Date { ..first, month: 1, day: 1 }
    4 => shifted(run[0].stamp().first, -rng.below(2))
    5 => shifted(run[run.size - 1].stamp().last, rng.below(2))
    else => return exact
  }

  Cover { ..exact, date: Stamp { text: "{day}", first: day, last: day } }
}

// Returns a KBART row that may be skipped.
pub fn listing(edit rng: Rng, serials: [Serial]) -> Listing {
  at = rng.below(serials.size)
  Serial { titles, issn, run } = serials[at]
  var deal = any_deal(edit rng, at, issn, run)
  deal.range = Stretch {
    from: padded(edit rng, deal.range.from, run),
    to: padded(edit rng, deal.range.to, run),
  }

  identifiers: List<Text> = ["", "", "", issn, issn, issn, serials[0].issn, "0000-0000", "n/a"]
  Listing {
    title: one_of(edit rng, titles + ["Unlisted"]),
    identifiers: [one_of(edit rng, identifiers), one_of(edit rng, identifiers)],
    depth: one_of(edit rng, ["", "", "", "fulltext", "FullText", "abstracts"]),
    deal,
  }
}

// It may be this journal's ISSN, another's, an unlisted one, a title, not text, or empty.
fn issn_field(edit rng: Rng, serial: Serial) -> IssnField? {
  match rng.below(10) {
    0..=2 => {
      others: List<Text> = [
        "1234-5679",
        "2434-561X",
        "0000-0000",
        "1234-5678",
        "Other",
        shared_title,
      ]
      value = if rng.below(2) == 0 { serial.issn } else { one_of(edit rng, others) }
      IssnField { value, written: json.quote(respelled(edit rng, value)) }
    }
    3 => {
      written = one_of(edit rng, ["12345679", "false", "[]", `["1234-5679"]`, `{}`])
      IssnField { value: written, written }
    }
    4 => IssnField { value: none, written: one_of(edit rng, ["null", `""`, `" \t\u00a0"`]) }
    else => none
  }
}

pub fn reference(edit rng: Rng, serial: Serial) -> Reference {
  journal = if rng.below(20) == 0 {
    "Unlisted"
  } else {
    one_of(edit rng, serial.titles + [serial.issn])
  }

  Reference {
    journal,
    spelling: respelled(edit rng, journal),
    issn: issn_field(edit rng, serial),
    details: details(edit rng, serial.run),
  }
}

pub fn today(edit rng: Rng) -> Date { shifted(first_day(0), rng.between(-30, 1500)) }
