# Notes

## Open questions about the spec
None.

## Rules that must always hold
1. If I'm told that an article is available, that one source lets me read today every issue that my citation could mean, including a double issue that has the number I cited.
2. If any of my library's sources does that, I'm sent to the one that my library prefers. An embargo on one source never hides access through another.
3. If I'm told to wait, there's nothing that I could read now, and the date is the first on which a single source serves every issue that I could mean. The source that's named does so on that date.
4. I'm only told that my library lacks an article if none of its sources serves any issue that I could mean, today or later.
5. I get one answer for each citation, in the order that I sent them, even if some are malformed.
6. I'm only asked for a detail that tells the possible issues or journals apart, and that mine has. If I give each one, I'm not asked for it again, and I get an answer. An ISSN counts whether I give it as `issn` or as `journal`.
7. If I'm given a link, it belongs to a holding of the named source that lets me read today every issue that I could mean. A link never changes an answer's status, source, date or detail.
8. Two ways of writing the same thing get me the same answers. That goes for a journal's titles and ISSNs, unless another journal has that title too. It goes for an issue such as `"3 & 4"`, `"2/3/4"` or `"52/1/2021"` and its plain range or pair, and for a `P` wall of length zero and no wall.
9. Whatever a KBART file's line endings, each row is either used, and gives just the access that its holding would in the catalog, or else is reported, and changes no answer.
10. Replacing a KBART file with a sound one never makes a reload fail, and the newest files are always served in the end.

## Other rules
These are the rules that neither SPEC.md nor README.md gives.

### Names and numbers
- Names and titles match whatever their case and spacing, but accents and punctuation count. I, İ, ı and i are one letter, even in a volume's or an issue's name, so titles that differ only in those are a shared title. An ISSN's hyphen is optional.
- A year, volume or issue is the same number with `.0` after it. A volume or issue with any other fraction, or with an exponent, is a name.
- An en dash joins numbers wherever a hyphen does, but in a name the two differ.
- A pair of numbers is joined by a hyphen or a slash, so `"5 & 7/2020"` is a name, year and all. So is a volume whose numbers fall, such as `"2019/20"`.
- A pair of equal numbers is just that number, so `"2/2"` could also mean `"2/1"`.

### Citations and answers
- Any title or ISSN stands for the journal's whole run, in a citation and in a holding. Journals that merge or split are separate journals.
- A shared title with no ISSN is always answered by asking for it, even if only one of its journals has the cited volume.
- A date, volume or issue that's null counts as unknown, and one that's blank is invalid. So is a citation that repeats one of those, `journal` or `issn`.
- An issue that has no number never fits a citation that has one.
- Several holdings of one source count together.

### The catalog
- A range of volumes or issues follows the order in which the catalog lists them, and not their numbers.
- A catalog is refused if it has an unknown field or name, a journal that shares a title and has no ISSN, an issue that's wholly older than any that's listed ahead of it, a gap with no issue in it, or a range that's backward. Only a date can end a range beyond the issues that are listed.
- It's also refused for a dead end. That's two issues of which one's whole cover could also mean the other, or three for which each detail would leave the reader of one unable to rule out another.
- And it's refused if a range's end could mean two places. That's so if the end's issues aren't listed together, or if two of them share a number, as in a volume that has both issue 1 and `"52/1"`. But an end such as volumes `"1-2"` may take in the same number from each, and one that gives no issue may take in different falling pairs, such as `"10/1"` and `"10/2"`.
- A holding's `url` isn't trimmed, so a space before it refuses the catalog. One that's null counts as left out, as a null `embargo` does.

### KBART files
- A line that has only tabs and spaces is blank, and the first line that isn't blank names the columns. Empty cells count toward a row's length.
- A row's identifier that isn't a listed ISSN is ignored if the other one is. Its title is looked up as a holding's `journal` is.
- Beside a volume or issue, a row's date that runs into another year stands for all of those years. An end that fits several places is skipped, and doesn't fall back on its date.
- A skipped row is reported once, with the first fault that's found.
- Sources may share a file, and each gets its own report.
- A file that's a symbolic link to somewhere outside its folder can't be read.
- A file that changes every second holds up the others until it stops, the catalog changes or SIGHUP is sent.

### Requests
- A request that isn't UTF-8 gets no reply, even if the fault is in just one citation. Nor does one that arrives when too many are waiting.
- A request is vague if its citations could mean over 5,000 issues in all. Vague ones are worked on two at a time, in a line with 256 places, and other requests go past that line.
