// Compares the server with the model, on drawn catalogs and citations.
import json { Json }
import random
import time { Date }
import ./catalog { Catalog }
import ./catalog_file
import ./draw
import ./kbart
import ./model { IssnField, Library, Outcome, Reference, Serial, Vendor, World }
import ./protocol
import ./samples { kbart_columns, kbart_of }

// The file is on both sides so that a failure shows it.
fn expect_accepted(world: World, is_sound: Bool) {
  file = world.file()
  expect (catalog_file.parse(file) succeeds, file) == (is_sound, file)
}

test "a run is accepted just if it's in order, and leaves no reader without an answer" (seed: u64) {
  var rng = random.new(seed)
  for size in 0..=6 {
    run = draw.any_run(edit rng, size)
    world = World { serials: [Serial { titles: ["A"], issn: "1234-5679", run }] }
    expect_accepted(world, model.is_sound_run(run))
  }
}

test "a holding is accepted just if each end is one place, and each gap has an issue" (seed: u64) {
  var rng = random.new(seed)
  run = draw.sound_run(edit rng)
  for _ in 0..4 {
    deal = draw.any_deal(edit rng, 0, "A", run)
    world = World {
      serials: [Serial { titles: ["A"], issn: "1234-5679", run }],
      vendors: [Vendor { name: "S", deals: [deal] }],
    }

    expect_accepted(world, deal.is_sound(run))
  }
}

data Answers is Json { answers: List<Outcome> }

// Sends one request, and returns its answers once the model has agreed with each.
fn ask(
  world: World,
  known: Catalog,
  library: Library,
  citations: [Reference],
  today: Date,
) -> List<Outcome> {
  request = library.request(citations)
  reply = protocol.text_to_send(known, request, today) else panic("no reply to {request}")
  given = json.decode_strict<Answers>(reply).answers
  expect given.size == citations.size
  for at, cited in citations {
    right = world.right_answers(library, cited, today)
    if not right.has(given[at]) {
      panic("on {today}, answer {at} of {reply} isn't in {right}\n{request}\n{world.file()}")
    }
  }

  given
}

// Returns the answers that were compared.
fn compare_lookups(seed: u64) -> List<Outcome> {
  var rng = random.new(seed), compared = List<Outcome>()
  world = draw.world(edit rng)
  known = catalog_file.parse(world.file())
  var citations = List<Reference>()
  for _ in 0..8 {
    citations.push(draw.reference(edit rng, draw.one_of(edit rng, world.serials)))
  }

  for library in world.libraries {
    given = ask(world, known, library, citations, draw.today(edit rng))
    compared.extend(given)

    // A drawn day is seldom the very one on which an embargo lifts.
    for at, outcome in given {
      lifts = outcome.available_on else continue
      cited = citations[at..at + 1]
      expect ask(world, known, library, cited, draw.shifted(lifts, -1))[0].status != "available"
      expect ask(world, known, library, cited, lifts)[0].source == outcome.source
    }
  }

  compared
}

test "whole requests get the model's answers, in order" (seed: u64) { _ = compare_lookups(seed) }

test "the drawn requests reach every kind of answer" {
  var kinds = Set<Text>()
  for seed in 0..50 {
    for outcome in compare_lookups(u64(seed)) {
      kinds.add(if outcome.url is none { outcome.detail else outcome.status } else { "linked" })
    }
  }

  expect kinds.keys().sorted().join(" ")
    == "available date embargoed issn issue linked not_held unknown_issue unknown_journal volume"
}

fn remove_links(edit vendors: List<Vendor>) {
  for edit vendor in vendors {
    for edit deal in vendor.deals { deal.url = none }
  }
}

test "links of any length change nothing else in a reply" (seed: u64) {
  var rng = random.new(seed), linked = draw.world(edit rng), bare = copy linked
  longest = draw.one_of(edit rng, [100, 10_000, 100_000])
  for edit vendor in linked.vendors {
    for edit deal in vendor.deals {
      if edit deal.url is some(url) { url.add("a".repeat(rng.below(longest))) }
    }
  }

  remove_links(edit bare.vendors)
  remove_links(edit bare.libraries[0].vendors)

  var citations = List<Reference>()
  for _ in 0..50 {
    citations.push(draw.reference(edit rng, draw.one_of(edit rng, bare.serials)))
  }

  request = bare.libraries[0].request(citations).pad_end(65_507)
  today = draw.today(edit rng)
  reply = try protocol.text_to_send(catalog_file.parse(linked.file()), request, today)
  expect reply.size <= 65_507
  expect json.decode<Answers>(reply).answers.map(outcome => Outcome { ..outcome, url: none })
    == ask(bare, catalog_file.parse(bare.file()), bare.libraries[0], citations, today)
}

test "a reader who gives each detail that's asked for gets an answer" (seed: u64) {
  var rng = random.new(seed)
  world = draw.world(edit rng)
  known = catalog_file.parse(world.file())
  library = draw.one_of(edit rng, world.libraries)
  serial = draw.one_of(edit rng, world.serials)
  today = draw.today(edit rng)
  for meant in serial.run {
    title = draw.one_of(edit rng, serial.titles)
    var cited = Reference {
      journal: title,
      spelling: title,
      details: draw.glimpse(edit rng, meant),
    }

    var asked = Set<Text>()
    loop {
      outcome = ask(world, known, library, [cited], today)[0]
      question = outcome.detail else {
        expect ["available", "embargoed", "not_held"].has(outcome.status)
        break
      }

      expect asked.add(question)
      cited = if question == "issn" {
        issn = IssnField { value: serial.issn, written: json.quote(serial.issn) }
        draw.one_of(edit rng, [
          Reference { ..cited, issn },
          Reference { ..cited, journal: serial.issn, spelling: serial.issn },
        ])
      } else {
        Reference { ..cited, details: cited.details.adding(question, meant) }
      }
    }
  }
}

test "each KBART row is reported, or is just the holding that the model writes for it" (seed: u64) {
  var rng = random.new(seed)
  drawn = draw.world(edit rng)
  own = Vendor { name: "S", deals: drawn.vendors[0].deals.first_items(rng.below(2)) }
  var rewritten = copy own, rows = List<Text>(), skipped = List<Int>()
  for line in 2..12 {
    row = draw.listing(edit rng, drawn.serials)
    rows.push(row.written())
    if drawn.deal_for(own, row) is some(deal) {
      rewritten.deals.push(deal)
    } else {
      skipped.push(line)
    }
  }

  library = Library { name: "North", vendors: [rewritten] }
  by_hand = World { ..drawn, vendors: [rewritten], libraries: [library] }
  contents =
    World { ..by_hand, vendors: [own] }.file().replace(`"holdings"`, `"kbart":"v.txt","holdings"`)
  var files = Map<Text, List<u8>>()
  ending = draw.one_of(edit rng, ["\n", "\r\n", "\r"])
  files["v.txt"] = kbart_of(rows, "{kbart_columns}|title_url").replace("\n", ending).into_bytes()
  loaded = kbart.load(contents, files)

  expect (loaded.reports[0].skipped.map(row => row.line), rows) == (skipped, rows)
  expect loaded.reports[0].used == rows.size - skipped.size
  expect loaded.known.sources[0].holdings == catalog_file.parse(by_hand.file()).sources[0].holdings
  for serial in drawn.serials {
    cited = draw.reference(edit rng, serial)
    _ = ask(by_hand, loaded.known, library, [cited], draw.today(edit rng))
  }
}
