import ./catalog_file
import ./sample_catalogs { demo }

fn sources_of(institution: Str, journal: Str) -> List<Text> {
  known = catalog_file.parse(demo)
  asker = known.institution_named(institution) else panic("the demo has that institution")
  known.offers(asker, known.journals_named(journal)[0]).map(offer => copy offer.source)
}

test "an institution is offered only its own sources, in its own order" {
  expect sources_of("northfield", "Pond Life")
    == ["Scholars Archive", "Publisher Direct", "Print Stacks"]
  expect sources_of("Lakeside", "Pond Life") == ["Scholars Archive"]
  expect sources_of("Northfield", "Survey Quarterly").is_empty()
}
