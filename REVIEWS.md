# Reviews

The bugs in the two reviews of 2027-01-08 are mended. The owner has settled their questions, and NOTES.md and README.md have the rules.

## 2027-01-08, at b4d326c
I ran the built server and `--check`, and tried:
- Links: most of the ticket's cases, gaps and walls, odd characters, values that aren't text, and long links on each side of `pad_to`.
- Requests with malformed citations, half surrogates, deep nesting, huge numbers and repeated keys.
- KBART files with each kind of line ending, in UTF-16 and Latin-1, doubled, and cut short.
- Files and folders that were replaced, removed or swapped through a symbolic link, with and without SIGHUP.
- Four callers through twelve replacements of a file of 200,000 rows, for 2 million issues, and then a restart. None of 65,000 replies was lost, mixed two catalogs or had a wrong link, and memory stayed level between reloads.
- A daily paper of 37,000 issues, with a row for each year, month or issue.

I found two bugs, and neither is in the choice of a link.

### Bugs
**1. A double issue that's written with its year is overlooked, so a citation that could mean it is called available.**
- Input: a journal has the issues `"1/2019"` to `"4/2019"`, each dated 2019, and `"1/2020"`, `"2/2020"` and `"3-4/2020"`, each dated 2020. The only holding has `"to": {"date": 2019}`. The catalog loads. Cite the date `"2019/2020"` with issue 4, or just issue 3.
- Right answer: `needs_detail`, for `date`, as it is when that issue is written `"3-4"`. The citation could mean the double issue, which the library lacks (SPEC.md, and rules 1 and 8 in NOTES.md). README.md accepts both `"3-4"` and `"3/2020"`, and a journal that prints the year writes its double issues this way.
- What it did: `available`. And with a holding of the whole run, the date 2020 with issue 3 or `"3-4"` is `unknown_issue`, where it should be `available`. `"3/4/2020"` does the same.

**2. A KBART file whose lines end in a bare CR loses every row, and none is reported.**
- Input: a file with KBART's usual 16 columns, from `publication_title` to `publisher_name`, and one full-text row for 1234-5679 with open ends. Each line ends in CR alone, as in some Mac spreadsheets' exports. Rename it over the same file with LF endings while the server runs, and cite Pond Life, 2025.
- Right answer: the row is used, or else the file is refused and the last good catalog stays. Either way the citation is still `available`. Every row has to be used or reported (rule 11).
- What it did: the reload succeeded, and the answer became `not_held`. `--check` prints `v.txt: 0 used, 0 skipped`, and exits with 0. With just the eleven required columns, such a file is refused.

### For the owner to decide
Each of these follows a written rule or a known gap, but could hurt a reader.
- **Should a row's last date be able to mean a cumulative index?** A journal has March and September issues from 2011 to 2020, and then `{"date": "2011/2020", "issue": "Index"}`. A row's last date is 2011-01-01. The index is the one issue that begins that day, so the row runs to the end of 2020, and March 2019 is `available`, with the row's link. Without the index it's `not_held`.
- **Should a date that plainly isn't padded still stand for its whole year?** With the demo's journals, a row from 2024-06-01, volume 2, with no issue, makes 2024-03 `available`. A row to 2024-03-01, volume 2, does the same for 2024-09.
- **Should a KBART file that's cut short be served?** I overwrote one in place, and stopped in the first row's `title_url`, as a stalled download would. Within 9 s, readers got the link `https://v.exam`, and the next row's journal was `not_held`. The log had only the new counts.
- **Should one file that keeps changing hold up the others?** While w.txt changed twice a second for 20 s, a new v.txt that had been renamed into place wasn't read, and nothing was logged. README.md says about 7 s. It was read once w.txt stopped.
- **Should a bad byte in a link cost the row?** A `title_url` with a Latin-1 `é` has its row skipped and reported, so the access goes too. NOTES.md says so, but the ticket says that a link never changes a status.
- **Should readers be told that a link was left out?** Fifty answers with a 1,526-byte link keep 41 links, and the other nine look like holdings that have none. This is the open question in NOTES.md.
- **Should other ways of joining numbers be read?** `"3 & 4"`, `"2/3/4"`, and a pair with an em dash or a non-breaking hyphen are names. Each gives the same false `available` as bug 1.

### Slow, but only on unlikely input
- If the daily's 37,000 issues are all in volume 1, one row from volume 1 to volume 1 takes 17 s to load.
- With 30,000 rows for that daily, one for each issue, a citation with no details is dropped after 10 s. With a row for each month, it takes 0.5 s.

## 2027-01-08, at 0e22f2e
The code hasn't changed since the review above, so its bugs and questions still stand. I ran the built server and `--check`, and tried what it didn't:
- Titles in several scripts and cases, another journal's ISSN, numbering that starts again, and issues that come in parts or run into a new year.
- The longest and shortest walls, the years 0000 and 9999, and catalogs with null, misplaced or repeated fields.
- KBART rows for books, for renamed journals and with placeholder dates, and two files joined into one.
- Empty and full-size datagrams over IPv6, bytes that aren't UTF-8, and a second server on the same port.
- A KBART file that comes late, is a pipe or an error page, or is replaced by one of the same size and time. Also 2,000 SIGHUPs, a batch of files beside 5 million issues, and SIGTERM during a reload.
- Floods of ordinary requests, and of vague ones with their citations in different orders.

I found one small bug, which never promises access that a library lacks.

### Bugs
**1. A Turkish title or name doesn't match itself in capitals.**
- Input: the catalog has the journal `"Türk Tıp Dergisi"`, with one issue, dated 2020, which the library holds. Cite `"TÜRK TIP DERGİSİ"`, 2020.
- Right answer: `available`, as it is for `"türk tıp dergisi"`. NOTES.md says that names and titles match whatever their case, and these are the Turkish capitals of the same letters.
- What it did: `unknown_journal`. So is `"TÜRK TIP DERGISI"`, which Python's `upper()` gives. Likewise, a KBART row with the title in capitals and no identifier is skipped, and `"EGE ÜNİVERSİTESİ"` is an `unknown_institution` where the catalog has `"Ege Üniversitesi"`.

### For the owner to decide
Each of these follows a written rule or a known gap, but could hurt a reader. The first seven can give a false `available`, with nothing reported. Rows are for the demo's Pond Life, unless other issues are given.
- **Should a row for one title cover the journal's other titles?** Vendors give each title its own row. A row for Freshwater Ecology, 2434-561X, with blank ends makes Pond Life's 2023 `available`, with Freshwater Ecology's link. That link is given even if the next row is Pond Life's own, from 2023 to 2024.
- **Should a sound ISSN that isn't listed be ignored?** Pond Life, 2025, with the `issn` 0028-0836 is `available` where Pond Life is held, though the reader may mean another journal of that name. A KBART row like that is skipped.
- **Should a placeholder date outweigh a volume and issue?** A row that ends at volume 2, issue 3-4, leaves 2026 `not_held`. Give it the last date 9999-12-31 too, and 2026 is `available`.
- **Should a row's other columns be heeded?** A row whose `publication_type` is `monograph`, with the title Pond Life and no identifier, is used as a holding of the journal, so 2025 gets the book's link. A row whose `coverage_notes` say `Missing: 2024` makes 2024 `available`.
- **Should a shortened double issue be read in full?** `"123-24"` is read as 123 and 24. If it's dated 2020, and only an issue 124 of 1990 is held, a citation of issue 124 is `available`. Written `"123-124"`, it's `needs_detail`.
- **Should a row's first end be able to mean the year before's issue?** The listed issues are 1 (2025-12/2026-02), 2 (2026-04) and 3 (2026-08). A row begins at 2026-12-01, issue 1, which isn't listed yet. It's taken for the older issue 1, so 2025 and 2026-04 are `available`.
- **Should an end be refused where a volume's number is used twice running?** An annual has volume 1 in 2019 and, once renamed, volume 1 in 2020, with no issue numbers. A holding `"to": {"volume": 1}` loads, and 2020 is `available`.
- **Should a changed KBART file cancel a reload that's under way?** With 5 million issues, I renamed in a catalog that takes a source from an institution, and sent SIGHUP. Meanwhile 30 vendors' files were renamed in, one every 3 s, as a nightly job would. The reloads were logged as failed, and readers were sent to that source for 94 s. A reload by itself took 7 s.
- **Should one bad byte cost the whole request?** If one of two citations has a Latin-1 `é` or half a UTF-8 character, even in an ignored `title`, there's no reply and nothing is logged. That isn't JSON, but rule 5 promises answers beside a malformed citation, and README.md tells the caller to ask again.
- **Should one caller be able to crowd out the rest so cheaply?** The catalog has a daily of 37,000 issues. With 100 requests a second, each for 49 of its exact dates, another caller lost 44 of 100 one-citation requests. Vague requests can do it too. With a citation that has no details after those 49, at 300 a second, 7 and 18 of 100 were lost in two runs. With that citation first, none was, even at 3,000 a second.
- **Should these ordinary runs refuse the catalog?** One has the parts `"2/1"` and `"2/2"` with the same date and volume, though `"10/1"` and `"10/2"` load. Another has an unnumbered 2020-02 and its `"Suppl"`, so the regular issue needs a name that isn't on its cover.
