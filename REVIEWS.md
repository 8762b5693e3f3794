# Reviews

## 2027-01-08, at b4d326c
I ran the built server and `--check`, and tried:
- Links: most of the ticket's cases, gaps and walls, odd characters, values that aren't text, and long links on each side of `pad_to`.
- Requests with malformed citations, half surrogates, deep nesting, huge numbers and repeated keys.
- KBART files with each kind of line ending, in UTF-16 and Latin-1, doubled, and cut short.
- Files and folders that were replaced, removed or swapped through a symbolic link, with and without SIGHUP.
- Four callers through twelve replacements of a file of 200,000 rows, for 2 million issues, and then a restart. None of 65,000 replies was lost, mixed two catalogs or had a wrong link, and memory stayed level between reloads.
- A daily paper of 37,000 issues, with a row for each year, month or issue.

I found two bugs, and neither is in the choice of a link.

### Bugs
**1. A double issue that's written with its year is overlooked, so a citation that could mean it is called available.**
- Input: a journal has the issues `"1/2019"` to `"4/2019"`, each dated 2019, and `"1/2020"`, `"2/2020"` and `"3-4/2020"`, each dated 2020. The only holding has `"to": {"date": 2019}`. The catalog loads. Cite the date `"2019/2020"` with issue 4, or just issue 3.
- Right answer: `needs_detail`, for `date`, as it is when that issue is written `"3-4"`. The citation could mean the double issue, which the library lacks (SPEC.md, and rules 1 and 8 in NOTES.md). README.md accepts both `"3-4"` and `"3/2020"`, and a journal that prints the year writes its double issues this way.
- What it did: `available`. And with a holding of the whole run, the date 2020 with issue 3 or `"3-4"` is `unknown_issue`, where it should be `available`. `"3/4/2020"` does the same.

**2. A KBART file whose lines end in a bare CR loses every row, and none is reported.**
- Input: a file with KBART's usual 16 columns, from `publication_title` to `publisher_name`, and one full-text row for 1234-5679 with open ends. Each line ends in CR alone, as in some Mac spreadsheets' exports. Rename it over the same file with LF endings while the server runs, and cite Pond Life, 2025.
- Right answer: the row is used, or else the file is refused and the last good catalog stays. Either way the citation is still `available`. Every row has to be used or reported (rule 11).
- What it did: the reload succeeded, and the answer became `not_held`. `--check` prints `v.txt: 0 used, 0 skipped`, and exits with 0. With just the eleven required columns, such a file is refused.

### For the owner to decide
Each of these follows a written rule or a known gap, but could hurt a reader.
- **Should a row's last date be able to mean a cumulative index?** A journal has March and September issues from 2011 to 2020, and then `{"date": "2011/2020", "issue": "Index"}`. A row's last date is 2011-01-01. The index is the one issue that begins that day, so the row runs to the end of 2020, and March 2019 is `available`, with the row's link. Without the index it's `not_held`.
- **Should a date that plainly isn't padded still stand for its whole year?** With the demo's journals, a row from 2024-06-01, volume 2, with no issue, makes 2024-03 `available`. A row to 2024-03-01, volume 2, does the same for 2024-09.
- **Should a KBART file that's cut short be served?** I overwrote one in place, and stopped in the first row's `title_url`, as a stalled download would. Within 9 s, readers got the link `https://v.exam`, and the next row's journal was `not_held`. The log had only the new counts.
- **Should one file that keeps changing hold up the others?** While w.txt changed twice a second for 20 s, a new v.txt that had been renamed into place wasn't read, and nothing was logged. README.md says about 7 s. It was read once w.txt stopped.
- **Should a bad byte in a link cost the row?** A `title_url` with a Latin-1 `é` has its row skipped and reported, so the access goes too. NOTES.md says so, but the ticket says that a link never changes a status.
- **Should readers be told that a link was left out?** Fifty answers with a 1,526-byte link keep 41 links, and the other nine look like holdings that have none. This is the open question in NOTES.md.
- **Should other ways of joining numbers be read?** `"3 & 4"`, `"2/3/4"`, and a pair with an em dash or a non-breaking hyphen are names. Each gives the same false `available` as bug 1.

### Slow, but only on unlikely input
- If the daily's 37,000 issues are all in volume 1, one row from volume 1 to volume 1 takes 17 s to load.
- With 30,000 rows for that daily, one for each issue, a citation with no details is dropped after 10 s. With a row for each month, it takes 0.5 s.
