import ./catalog_file
import ./sample_catalogs {
  catalog_of, catalog_of_run, holding_of, journal_of, source_of, yearly_covers,
}
import ./sample_messages { citation_of, request_for }

test "a request is vague if its citations could mean over 5,000 issues in all" {
  known = catalog_file.parse(catalog_of_run(yearly_covers(101)))
  century = List.filled(49, citation_of("J", `"date":"1800/1899"`))
  expect not is_vague(known, request_for(century + [century[0]]))
  expect is_vague(known, request_for(century + [citation_of("J")]))
}

test "a malformed citation doesn't hide the vague ones after it" {
  known = catalog_file.parse(catalog_of_run(yearly_covers(200)))
  expect is_vague(known, request_for([`{}`] + List.filled(49, citation_of("J"))))
}

test "a shared title is as vague as the journal that its issn picks" {
  twins = [journal_of("J", [], ["1111-1119"]), journal_of("J", yearly_covers(101), ["2222-2227"])]
  known = catalog_file.parse(catalog_of([source_of([holding_of("2222-2227")])], twins))
  expect is_vague(known, request_for(List.filled(50, citation_of("J", `"issn":"2222-2227"`))))
  expect not is_vague(known, request_for(List.filled(50, citation_of("J", `"issn":"1111-1119"`))))
}
