# Notes

## Open questions about the spec
None.

## Rules that must always hold
1. If I'm told that an article is available, that one source lets me read today every issue that my citation could mean.
2. If any of my library's sources does that, I'm sent to the one that my library prefers. An embargo on one source never hides access through another.
3. If I'm told to wait, there's nothing that I could read now, and the date is the first from today on which a single source covers my citation. On that date, that source serves every issue that I could mean.
4. I'm only told that my library lacks an article if none of its sources serves any issue that I could mean, today or later.
5. I get one answer for each citation, in the order that I sent them, even if some are malformed.
6. I get the same answer whichever of a journal's titles or ISSNs I cite, unless another journal has that title too.
7. I'm only asked for a detail that tells the possible issues apart, and that my issue has. If I give each detail that I'm asked for, I get an answer.
8. If either number of a double issue fits my citation, I'm only told that it's available if that issue is.
9. If I'm asked for an ISSN and give one, as `issn` or as `journal`, I'm not asked for it again.
10. A `P` wall of length zero changes no answer.
11. Every row of a KBART file is either used or reported, and a skipped row changes no answer.
12. A used row gives just the access that its holding would give in the catalog.
13. If I'm given a link, it belongs to a holding of the named source that lets me read today every issue that I could mean.
14. A link never changes an answer's status, source, date or detail.
15. An issue such as `"3 & 4"`, `"2/3/4"` or `"52/1/2021"` gets me the same answers as its plain range or pair.
16. A KBART file gives the same answers and the same report, whether its lines end in CRLF, LF or CR.
17. Replacing a KBART file with a sound one never makes a reload fail, and the newest files are always served in the end.

## Other rules
- There's no sign-in, so anyone who can reach the port may ask about any institution.
- The catalog's list of issues is the only truth. A citation could mean just the listed issues that agree with every detail given.
- Any title or ISSN stands for the journal's whole run, in a citation and in a holding. Journals that merge or split are separate journals.
- If only some of the issues that a citation could mean are open, a detail is asked for, even if the rest are just embargoed. So it is if some will open, but no source will ever serve them all on the same day.
- A catalog is refused until an unnumbered issue that has another's date and volume is given a name, which its readers then have to cite.
- Today is the date in UTC, for every institution.
- Names and titles match whatever their case and spacing, but accents and punctuation count. I, İ, ı and i are one letter, even in a volume's or an issue's name, so titles that differ only in those are a shared title. An ISSN's hyphen is optional.
- A shared title with no ISSN is always answered by asking for it, even if only one of its journals has the cited volume.
- A citation whose details contradict each other is an unknown issue. We don't guess which one is wrong.
- A date, volume or issue that's null counts as unknown, and one that's blank is invalid. So is a citation that repeats one of those, `journal` or `issn`.
- A year, volume or issue is the same number with `.0` after it. A volume or issue with any other fraction, or with an exponent, is a name.
- A pair of numbers is joined by a hyphen, a slash or an en dash, so `"5 & 7/2020"` is a name, year and all. So is a volume whose numbers fall, such as `"2019/20"`.
- An en dash joins numbers wherever a hyphen does, but in a name the two differ.
- A pair of equal numbers is just that number, so `"2/2"` could also mean `"2/1"`.
- An issue that has no number never fits a citation that has one.
- Where an issue's date is vague, doubt counts against access: a range has to contain all of it, a gap need only touch it, a `P` wall counts from its last day, and an `R` wall from its first.
- An issue that's listed ahead of its date is reported as embargoed until that date begins, even if its source has no embargo.
- A range of volumes or issues follows the order in which the catalog lists them, and not their numbers.
- Several holdings of one source count together. Two sources that each cover a part don't.
- A catalog is refused if it has an unknown field or name, an issue that's wholly older than any that's listed ahead of it, a dead end, a gap with no issue in it, or a range that's backward or whose end could mean two places. Only a date can end a range beyond the issues that are listed.
- A dead end is two issues of which one's whole cover could also mean the other, or three for which each detail would leave the reader of one unable to rule out another.
- A range's end could mean two places if its issues aren't listed together, or if two of them share a number, as in a volume that has both issue 1 and `"52/1"`. But an end such as volumes `"1-2"` may take in the same number from each, and one that gives no issue may take in different falling pairs, such as `"10/1"` and `"10/2"`.
- A line of a KBART file that has only tabs and spaces is blank, and the first line that isn't blank names the columns. Empty cells count toward a row's length.
- A row's identifier that isn't a listed ISSN is ignored if the other one is. Its title is looked up as a holding's `journal` is.
- Beside a volume or issue, a row's date that runs into another year stands for all of those years. An end that fits several places is skipped, and doesn't fall back on its date.
- Beside a placeholder date, a row's volume and issue stand alone. So the row is skipped if the catalog doesn't list them.
- A first date in the middle of an issue leaves that issue out. So a row from 2024-06-15, with no volume or issue, doesn't serve the issue dated 2024-06, and isn't reported.
- A row that isn't UTF-8 is skipped, even if the fault is only in its `title_url`.
- A holding's `url` isn't trimmed, so a space before it refuses the catalog. One that's null counts as left out, as a null `embargo` does.
- When a reply would be too long for a datagram, every answer is sent, and each in turn keeps its link if there's room. Nothing in the reply says that a link was left out.
- A skipped row is reported once, with the first fault that's found.
- Sources may share a KBART file, and each gets its own report.
- A KBART file that's a symbolic link to somewhere outside its folder can't be read.
- A KBART file that's cut short, as by a stalled download, is served as far as it goes.
- A KBART file that changes every second holds up the others until it stops, the catalog changes or SIGHUP is sent.
- A request that isn't UTF-8 gets no reply, even if the fault is in just one citation.
- A lookup that isn't finished in 10 s, or that arrives when too many are waiting, gets no reply.
- A request is vague if its citations could mean over 5,000 issues in all. Vague ones are worked on two at a time, in a line with 256 places, and other requests go past that line.
