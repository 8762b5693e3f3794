# Journal Access Lookup

A UDP server that tells a search page which library source covers each article, allowing for title changes, missing issues and moving embargoes.

    stet build
    tmp/main --listen 127.0.0.1:9000 --catalog demo/catalog.json

Then ask it, from bash:

    exec 3<>/dev/udp/127.0.0.1/9000
    citations='{"journal":"Pond Life","date":"2025"},{"journal":"Pond Life","date":"2024"}'
    echo '{"id":"q1","institution":"Northfield","citations":['"$citations"']}' >&3
    dd bs=64k count=1 status=none <&3

It replies:

    {"id":"q1","answers":[{"status":"available","source":"Publisher Direct","url":"https://pd.example/fe"},{"status":"needs_detail","detail":"issue"}]}

There's no sign-in, encryption or quota for each sender, so listen only where your callers are.

## Requests
A request is one datagram of JSON, and so is its reply. If no reply comes, ask again. A request has an `institution`, up to 50 `citations`, and optionally an `id`, which is text of up to 100 bytes that the reply repeats.

Asking again won't help a request that needs over 10 s, or one that repeats the key `id` or `citations`, since neither ever gets a reply. For a slow one, send fewer citations or more details.

A citation has a `journal`, which is any title or ISSN that the journal has had. It may have any of these, and other fields are ignored:
- `issn`: text, which tells apart journals that share a title
- `date`: `2026`, `"2026-03"`, `"2026-03-15"`, or a range such as `"2025-12/2026-02"`
- `volume` and `issue`: a number, a range such as `"3-4"`, or a name such as `"Suppl 1"`

In a volume or issue, an em dash or a non-breaking hyphen counts as a hyphen. Numbers that count up by one are a range if they're joined by hyphens, slashes, `&`, `+` or `and`, in any case or spacing. So `"3 & 4"` is `"3-4"`, and `"2/3/4"` is `"2-4"`.

An issue whose two numbers fall, such as `"52/1"`, is found by either number, by a range that includes either, and by the same pair. A citation of such a pair finds only that pair, so `"10/1"` never means `"10/2"` or 10. A holding's ends, gaps and missing issues find issues in the same way.

An issue such as `"3/2020"` is just issue 3, and `"3-4/2020"` is just `"3-4"`. The year isn't taken as a date. That goes for a final slash and a year from 1500 to 2999, after any number, range or pair whose numbers are below 1000. Neither this rule nor the one for falling numbers applies to a volume.

Citations, the catalog and KBART rows are all read in this way. Other spellings aren't understood: `"3, 4"` and `"5 & 7"` are names, and `"123-24"` has the numbers 123 and 24. A citation of issue 3, 5 or 124 overlooks such an issue, and may wrongly be called available, so write `"3-4"` or `"123-124"` in the catalog.

The reply's `answers` are in the order of the citations.

| `status` | Meaning | With |
|-|-|-|
| `available` | One source covers every issue that the citation could mean | `source`, the most preferred that does, and perhaps a `url` |
| `embargoed` | None of those issues is open today, but one source will cover them all at once | `source` and `available_on`, the soonest |
| `needs_detail` | It matters which issue or journal is meant | `detail`: `volume`, `issue`, `issn`, or `date`, which may mean a more exact one |
| `not_held` | No source serves any of those issues, today or later | |
| `unknown_journal`, `unknown_issue` | The catalog lists nothing that fits | |
| `invalid` | The citation is malformed | `reason` |

The `url` is the link of that source's first holding, in the catalog's order or its file's, that has one and by itself serves today every issue that the citation could mean. With no such holding, there's no `url`. Links play no part in which source is preferred. Only a link's beginning is checked, so escape it before you put it in a page.

A reply can't be over 65,507 bytes, which 50 answers reach with links of about 1,250 bytes. Every answer is still sent, but each in turn keeps its link only if there's room. To get the others, ask about fewer citations at a time.

To give an ISSN that's asked for, send it as `issn` beside the `journal`, or as the `journal` itself. An `issn` that's null or blank counts as left out.
- If the catalog lists that ISSN, the citation means its journal. But if that journal has never had the title or ISSN in `journal`, the answer is `unknown_journal`.
- Any other value, whether unlisted, malformed or not text, gives `unknown_journal` beside a shared title, and is otherwise ignored.

A refused request gets an `error` in place of answers: `unknown_institution`, `too_many_citations`, `bad_request` with a `reason`, or `needs_padding`. That last keeps a forged request from flooding someone else, and a long link can bring it on for a single citation. Add spaces until the request has `pad_to` bytes, and send it again. A datagram gets no reply unless it's a JSON object that has `citations`.

## The catalog
It's one JSON file, and demo/catalog.json shows every part but `kbart` and `R` walls.
- **`journals`** have `titles`, `issns` and `issues`. List every issue under all of the journal's titles, oldest first. Each has the `date` on its cover, and a `volume` and an `issue` if it has them. Those details have to rule out every other issue, so give an unnumbered issue a name, such as `"Suppl"`, if it has another's date and volume.
- **`sources`** have a `name` of up to 100 bytes, and `holdings`, a `kbart` file (see below) or both. A holding has a `journal`, and may have:
  - `from` and `to`, which are both included. Each has a `date`, `volume` or `issue`, as a citation does. An end that's left out is open.
  - `missing`, a list of such details, and `gaps`, a list of ranges with a `from` and a `to`.
  - `embargo`, as in KBART. `P1Y` withholds this calendar year, `P6M` this month and the five before it, and `P30D` today and the 29 days before it. `P0D`, `P0M` and `P0Y` are the same as no embargo. `R2Y` withholds all that's older than this calendar year and the last, and months and days count likewise. An `R` counts from an issue's first day, can't be of length zero, and may be followed by a `P`, as in `R10Y;P30D`.
  - `url`, a link, which is text that begins with `http://` or `https://` in any case. It's passed on just as it's written. Any other `url` refuses the catalog.
- **`institutions`** have a `name`, and `sources` with the most preferred first.

The catalog's list of issues is the only truth. While it lags behind the publisher, a citation of a year can be called available though an unlisted issue isn't.

The server reloads the file when it changes, or on SIGHUP. Replace it by renaming a new one over it. A mistake is logged with its place in the file, and the last good catalog stays in use, as it does if the new one doesn't fit in memory. At the start, either ends the server with code 2, unless a SIGHUP came during that load, which has it read the file again. If the file is replaced during a first load that succeeds, the server answers from the old one until it has read the new one.

With 50,000 journals and 5 million issues, the server started in 6 s and held 0.7 GB, or 2.3 GB at the peak of a reload, which fitted under a memory limit of 4 GB but not of 3 GB. A request of ten citations took 0.2 ms.

## KBART files
A source's `kbart` is the plain name of a vendor's file, in the folder that `--kbart FOLDER` gives, as in `{"name": "Vendor", "kbart": "v.txt"}`.

The file is tab-separated UTF-8 with no quoting, and may have a byte order mark. CRLF, LF and a bare CR each end one line, wherever they stand and in any mix. Cells are trimmed, and blank lines are ignored. Its first line names these columns, in any order or case, and others are ignored: `publication_title`, `print_identifier`, `online_identifier`, `date_first_issue_online`, `num_first_vol_online`, `num_first_issue_online`, `date_last_issue_online`, `num_last_vol_online`, `num_last_issue_online`, `embargo_info` and `coverage_depth`. The catalog is refused if there's no `--kbart`, or the file can't be read, or it lacks or repeats one of those columns.

A file may also have a `title_url` column, which gives each row's link. If it has two, the first counts. A row that stops short of it, or whose cell isn't a link, is used without one.

Each row is one holding, of the journal that lists either identifier as an ISSN. Only if both are blank does it go by the title. Its ends are a holding's `from` and `to`, with blank cells left out, except that:
- A last date that's wholly in the year 9999 counts as blank, and so does a first date that's wholly in 0001. Other placeholders, such as 2099, can't be told from real dates, so by the next rule they can give access beyond the row's volume and issue.
- Beside a volume or issue, a date stands for its whole year. If no listed issue then fits, the end is the date alone, as written, provided that's wholly before every listed issue or wholly after.
- A last date that's a single day, with no volume or issue, means the issue whose date begins that day, if exactly one does.

A row is skipped, and the rest still load, if:
- it finds no journal, or more than one;
- its depth is neither blank nor `fulltext`, in any case;
- the source's own `holdings` name its journal, which is how to correct a vendor;
- it isn't UTF-8, has more cells than the first line, or stops short of a required column;
- it would be refused as a holding.

The server logs just each file's counts at each load. To see what to correct:

    tmp/main --check --catalog catalog.json --kbart kbart

That loads everything without listening, and exits with 0, or with 2 if the catalog is refused. For each source with a file, in the catalog's order, it prints the skipped rows and the counts. Lines count from 1, including blank ones.

    v.txt:3: several journals have the title "Field Notes", so the row needs an ISSN
    v.txt:6: coverage_depth is "abstracts", but must be fulltext or blank
    v.txt: 5 used, 2 skipped

Every reload reads the files again, and renaming a new one over one of them starts a reload once none has changed for a second or two. A reload that's under way finishes and is served first, and another follows with no signal.

With the large catalog above and a file of a million rows, half of them skipped and each with a link of 100 bytes, the server started in 11 s and held 0.8 GB, or 2.9 GB at the peak of a reload.

## What's proved, and what's only tested
Proved of each citation that means one journal, against the catalog's issues and the institution's own sources:
- It's available exactly when a single source serves, today, every issue that the citation could mean, whatever the others withhold. The most preferred such source is named.
- Its link is that of the named source's first holding that has one and by itself serves all of those issues today. It has none if there's no such holding, or it isn't available.
- It's embargoed exactly when none of those issues is open today, but a single source will serve them all on one later day. The date is the first such day, and the source is the most preferred that serves them all on it.
- It's not held exactly when no source serves any of them today or later, and an unknown issue exactly when there are none.
- Otherwise a date, volume or issue is asked for. Whichever issue is meant, its cover has that detail, and giving it rules out another issue. So a reader who copies each from the cover is asked for at most three, besides an ISSN.

Proved of what those answers rest on:
- A citation could mean exactly the listed issues that fit every detail that it gives. A date fits if they have a day in common, and a volume or issue if they have a number in common or are the same name. An issue such as `"52/1"` has just those two numbers, and a citation of that pair finds only that pair.
- An `issn` that the catalog lists picks its journal, if that journal has had the cited name, and otherwise finds none. Any other `issn` finds no journal beside a shared title, and is otherwise ignored. A citation that gives an `issn` is never asked for one.
- A holding serves an issue exactly when all of the issue is in its range, none of it is missing or in a gap, its date has begun, and no embargo withholds it. `P0D`, `P0M` and `P0Y` withhold nothing.
- Once a holding is loaded, its link changes no status, source or date. That it doesn't change which detail is asked for is only tested.
- Each holding or used row is loaded with its own link, and a source's holdings of a journal keep their order.
- A source serves just what its own holdings and its used KBART rows do, so a skipped row neither gives access nor takes it away.
- A used row fits just one journal, and serves just what a holding in the catalog would with the same ends and embargo. Working out those ends from the row's dates, volumes and issues is only tested, and they can reach beyond the dates that the row gives.
- Once a file has been split into rows, each is either counted as used or listed as skipped, with its line. Printing and logging that report is only tested.
- A loaded catalog has just the journals, issues, sources and institutions that the file lists, with each institution's sources in its order. A name finds just the journals that have had it, and an `issn` is taken as listed just if the file lists it.
- A journal's issues are only accepted if they're oldest first, and the details on their covers can always tell them apart.

Proved of the reply:
- The reply to an accepted request has its `id`, and one answer for each citation, in order. Or else it asks for padding, and `pad_to` is enough.
- Those answers are the ones described above, except that links may be left out. Links never make a reply too long for a datagram. That each link is kept if there's room for it is only tested.
- The server sends at most one reply to a request, only to its sender, and with at most three times its bytes. It's worked out from one catalog, for today's date in UTC.

The proofs start once the text has been read into dates, numbers, names and rows, so text that's misread can still give a wrong answer. For example, the issue `"3, 4"` is read as a name, so a citation of issue 3 overlooks it. Nor do the proofs cover a lookup that's dropped. So these are only tested:
- Reading dates, numbers, pairs, ranges, ISSNs, embargoes and links from text, when an `issn` counts as left out, which spellings are the same name, and the names of the JSON's fields and statuses.
- The catalog's other checks, such as that a range's end is one place, and that a sound catalog passes them. One is that no two journals share an ISSN, which is why a citation with an ISSN as its `journal` isn't asked for one.
- Reading a KBART file's lines, columns and cells, which dates are placeholders, which rows are skipped and why, and that a sound row is used, with or without a link.
- Which of several helpful details helps most.
- That the server does reply, that the longest reply without links fits in a datagram, reloading, even during a batch of KBART files, a SIGHUP during the first load, and how long a catalog takes to load.
- That ordinary requests are answered during a flood of vague ones, which are dropped after 10 s. No test floods the server with ordinary requests.

Whole requests, from the catalog's text to the reply's, are also compared with a separate model, on drawn catalogs with irregular issues and every kind of holding. So are drawn KBART rows.

Indexes and arithmetic that aren't proved safe are checked at run time, where a failure in a lookup loses only that request.
