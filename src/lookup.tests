// Compares whole lookups, in every month, with a model that's written from the spec. Its journal
// has an issue each March and September from 2020 to 2022, and two issues to a volume.
// agreement.tests has the irregular journals.
import json
import ./catalog_file
import ./samples { cite }

type Slot = Int where 0 <= it <= 5    // An issue's position.
type Month = Int where 0 <= it <= 60  // Months since January 2020. Every embargo ends by the last.
type Wall = Int where 0 <= it <= 24

data Subscription {
  ends: (Slot, Slot),
  is_by_date: Bool,
  has_old_title: Bool,
  missing: Slot?,
  embargo_months: Wall?,
}

data Library { sources: [[Subscription?; 2]; 3] }
data Cited { slot: Slot, has_year: Bool, has_volume: Bool, has_issue: Bool }

fn year_of(slot: Int) -> Int { 2020 + slot / 2 }
fn volume_of(slot: Int) -> Int { 1 + slot / 2 }
fn number_of(slot: Int) -> Int { 1 + slot % 2 }
fn month_of(slot: Int) -> Int { 2 + 6 * slot }

fn Subscription.allows(self, slot: Int, now: Int) -> Bool {
  min(@ends.0, @ends.1) <= slot <= max(@ends.0, @ends.1)
    and not (@missing is some(lost) and lost == slot)
    and now - month_of(slot) >= (@embargo_months else 0)
}

fn Library.first_to_cover(self, slots: [Int], now: Int) -> Size? {
  @sources.find_where(source => {
    slots.all(slot => source.any(entry => entry is some(held) and held.allows(slot, now)))
  })
}

fn Cited.slots(self) -> List<Int> {
  [0, 1, 2, 3, 4, 5].filter(other => {
    (not @has_year or year_of(other) == year_of(@slot))
      and (not @has_volume or volume_of(other) == volume_of(@slot))
      and (not @has_issue or number_of(other) == number_of(@slot))
  })
}

fn start_of(month: Int) -> Date {
  Date.of(2020 + month / 12, 1 + month % 12, 1) else panic("every month has a first day")
}

// Returns none where a detail is needed.
fn Library.expected(self, slots: [Int], now: Month) -> Answer? {
  if @first_to_cover(slots, now) is some(rank) { return :available("S{rank}", none) }
  if slots.any(slot => @first_to_cover([slot], now) is not none) { return none }
  for month in now..=60 {
    if @first_to_cover(slots, month) is some(rank) { return :embargoed("S{rank}", start_of(month)) }
  }

  if slots.all(slot => @first_to_cover([slot], 60) is none) { :not_held } else { none }
}

fn cover_date(slot: Int) -> Text { "\"date\":\"{start_of(month_of(slot)).year_month()}\"" }
fn cover_numbers(slot: Int) -> Text { "\"volume\":{volume_of(slot)},\"issue\":{number_of(slot)}" }
fn braced(members: [Text]) -> Text { `{` + members.join(",") + `}` }

fn Subscription.bound(self, slot: Int) -> Text {
  braced([if @is_by_date { cover_date(slot) } else { cover_numbers(slot) }])
}

fn Subscription.entry(self) -> Text {
  var members: List<Text> = [
    "\"journal\":{json.quote(if @has_old_title { "Old" } else { "New" })}",
    "\"from\":{@bound(min(@ends.0, @ends.1))}",
    "\"to\":{@bound(max(@ends.0, @ends.1))}",
  ]

  if @missing is some(slot) { members.push("\"missing\":[{@bound(slot)}]") }
  if @embargo_months is some(months) { members.push("\"embargo\":\"P{months}M\"") }
  braced(members)
}

// The file lists the sources against the order of preference, after one that the library lacks.
fn Library.file(self) -> Text {
  run = List.filled_by(6, slot => braced([cover_date(slot), cover_numbers(slot)]))
  var sources: List<Text> = [`{"name":"Other","holdings":[{"journal":"New"}]}`]
  for rank, source in reverse @sources {
    holdings = source.filter_map(held => held?.entry())
    sources.push(braced(["\"name\":\"S{rank}\"", "\"holdings\":[{holdings.join(",")}]"]))
  }

  braced([
    `"journals":[{"titles":["Old","New"],"issues":[` + run.join(",") + "]}]",
    "\"sources\":[{sources.join(",")}]",
    `"institutions":[{"name":"U","sources":["S0","S1","S2"]}]`,
  ])
}

fn Cited.details(self) -> Details {
  cite(
    if @has_year { "{year_of(@slot)}" } else { "" },
    if @has_volume { "{volume_of(@slot)}" } else { "" },
    if @has_issue { "{number_of(@slot)}" } else { "" },
  )
}

test "each month's answer agrees with the model, under either title" (
  library: Library,
  cited: Cited,
) {
  known = catalog_file.parse(library.file())
  asker = known.institution_named("U") else panic("the file lists it")
  for now in 0..=60 {
    for journal in ["Old", "New"] {
      given = answer(known, asker, Citation { journal, details: cited.details() }, start_of(now))
      if library.expected(cited.slots(), now) is some(expected) {
        expect given == expected
      } else {
        expect given is :needs(_)
        expect not (cited.has_volume and given is :needs(:volume))
        expect not (cited.has_issue and given is :needs(:issue))
      }
    }
  }
}
