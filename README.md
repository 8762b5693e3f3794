# Journal Access Lookup

This server lets a search page show researchers which of their results they can read through their library. The page sends an institution and a few citations over UDP. For each citation, the server says where to read the article, when it will open, or what else it needs to know to decide. It allows for journals that changed their titles, for missing issues and for embargoes.

A librarian tells the server what each library has, in a file called the **catalog**. These terms come up throughout:
- A **source** is a place to read journals, such as a publisher's site or the print stacks. Each institution lists its sources in order of preference.
- A **holding** is the stretch of one journal that a source has, such as Pond Life from 2023 to 2024. It **serves** an issue on the days when it lets a reader open that issue.
- A **wall** is an embargo that moves with the calendar. It withholds a holding's newest issues, such as those of the last six months, or else its oldest.
- **KBART** is the standard format in which vendors list their holdings. It's a table with one holding in each row.
- An **ISSN** is a number, such as 1234-5679, that identifies a journal.

## Try it
Build the server, and start it on the demo catalog:

    stet build
    tmp/main --listen 127.0.0.1:9000 --catalog demo/catalog.json

In a second terminal, use bash to ask whether Northfield's readers can open the 2025 and 2024 issues of Pond Life:

    exec 3<>/dev/udp/127.0.0.1/9000
    citations='{"journal":"Pond Life","date":"2025"},{"journal":"Pond Life","date":"2024"}'
    echo '{"id":"q1","institution":"Northfield","citations":['"$citations"']}' >&3
    dd bs=64k count=1 status=none <&3

The server replies:

    {"id":"q1","answers":[{"status":"available","source":"Publisher Direct","url":"https://pd.example/fe"},{"status":"needs_detail","detail":"issue"}]}

Publisher Direct has all of 2025, so the first article is available there. Northfield has only part of 2024, so the server asks which issue the second one is in.

Press Ctrl-C to stop the server. It has no sign-in, no encryption and no quota for each sender. Anyone who can reach the port may ask about any institution, so listen only where your callers are.

## Asking the server
A request is one datagram of JSON, and so is its reply. UDP can lose either, so ask again if no reply comes. A request has an `institution` and up to 50 `citations`. It may also have an `id`, which is text of up to 100 bytes that the reply repeats.

A citation has a `journal`, which is any title or ISSN that the journal has had. It may have any of the following details, and its other fields are ignored.
- `date` is a year, month or day, such as `2026`, `"2026-03"` or `"2026-03-15"`, or a range such as `"2025-12/2026-02"`.
- `volume` and `issue` are each a number, a range such as `"3-4"`, or a name such as `"Suppl 1"`.
- `issn` is text, and tells apart journals that share a title.

The reply has one of these `answers` for each citation, in the same order.

| `status` | What it means | What comes with it |
|-|-|-|
| `available` | One source serves every issue that the citation could mean. | `source` is the most preferred one that does, and there may be a `url`. |
| `embargoed` | None of those issues is open today, but one source will serve them all at once. | `available_on` is the soonest such day, and `source` says where. |
| `needs_detail` | It matters which issue or journal is meant. | `detail` is `volume`, `issue`, `issn` or `date`, which may mean a more exact date. |
| `not_held` | No source serves any of those issues, today or later. | |
| `unknown_journal`, `unknown_issue` | The catalog lists nothing that fits. | |
| `invalid` | The citation is malformed. | `reason` says how. |

Today is the date in UTC, for every institution. When a detail is asked for, add it to the citation and ask again. You can send an ISSN as `issn`, or as the `journal` itself.

The `url` comes from the source's first holding, in the order they're written, that has a link and by itself serves, today, every issue that the citation could mean. If there's no such holding, there's no `url`. Links play no part in which source is preferred. The server checks only how a link begins, so escape it before you put it in a page.

A refused request gets an `error` in place of its answers. That is `unknown_institution`, `too_many_citations`, `bad_request` with a `reason`, or `needs_padding`. The last one means that the reply would be over three times the size of the request, which would let a forged request flood someone else. Add spaces until the request has as many bytes as the reply's `pad_to`, and send it again.

## Writing the catalog
The catalog is one JSON file with three lists, and demo/catalog.json is a good one to start from.
- Each of the **`journals`** has `titles`, `issns` and `issues`. List every issue, under whichever title it appeared, with the oldest first. An issue has the `date` on its cover, and a `volume` and an `issue` if the cover has them.
- Each of the **`sources`** has a `name` of up to 100 bytes. It also has `holdings`, a `kbart` file or both.
- Each of the **`institutions`** has a `name`, and the names of its `sources`, with the most preferred first.

A holding names its `journal`, and may have any of these fields.
- `from` and `to` are its ends, and both are included. Each has a `date`, `volume` or `issue`, as a citation does. An end that's left out is open.
- `missing` lists what the source lacks, by the same details. `gaps` lists the ranges that it lacks, each with a `from` and a `to`.
- `url` is its link, which has to begin with `http://` or `https://`, in any case. Readers get it just as it's written.
- `embargo` gives its walls, in KBART's notation. A `P` wall withholds new issues, and an `R` wall withholds old ones. Either can count in years, months or days.

| `embargo` | What it withholds |
|-|-|
| `P1Y` | This calendar year |
| `P6M` | This month and the five before it |
| `P30D` | Today and the 29 days before it |
| `R2Y` | All that's older than this calendar year and the last |
| `R10Y;P30D` | Whatever either of the two walls withholds |

To try a catalog without starting the server, run this. It exits with 0 if the catalog is sound. Otherwise it names the mistake and its place in the file, and exits with 2.

    tmp/main --check --catalog demo/catalog.json

## Using a vendor's KBART file
A source can take its holdings from a KBART file. Put the file in the folder that you give as `--kbart`, and write its plain name in the catalog, as in `{"name": "Vendor", "kbart": "v.txt"}`.

The file is tab-separated UTF-8 with no quoting. Its first line names the columns, in any order or case. It needs all of these but `title_url`, and any others are ignored.

| Columns | What they give the holding |
|-|-|
| `print_identifier`, `online_identifier` | Its journal, which is the one that lists either as an ISSN |
| `publication_title` | Its journal, but only if both identifiers are blank |
| `date_first_issue_online`, `num_first_vol_online`, `num_first_issue_online` | Its `from`, with blank cells left out |
| `date_last_issue_online`, `num_last_vol_online`, `num_last_issue_online` | Its `to`, with blank cells left out |
| `embargo_info` | Its `embargo` |
| `coverage_depth` | Nothing, but the row is used only if this is blank or `fulltext`, in any case |
| `title_url` | Its `url` |

A row that can't be used is skipped, and the rest still load. The server logs only each file's counts, so use `--check` to see what to correct:

    tmp/main --check --catalog demo/vendor.json --kbart demo/kbart

For each source that has a file, in the catalog's order, it prints the skipped rows by their line numbers, and then the counts. It still exits with 0.

    v.txt:3: no journal has the title "River Studies"
    v.txt:4: coverage_depth is "abstracts", but must be fulltext or blank
    v.txt: 1 used, 2 skipped

To correct a vendor, give the source its own `holdings` of that journal. They take the place of all of the file's rows for it.

## Changing the files while the server runs
Replace the catalog or a KBART file by renaming a new file over it. The server notices, and reads all of the files again, as it also does on SIGHUP. It keeps answering meanwhile. If the new catalog has a mistake or doesn't fit in memory, the server logs that and keeps the last good one.

With 50,000 journals and 5 million issues, the server started in 4 s and held 0.7 GB. A reload peaked at 2.3 GB, which fitted under a memory limit of 4 GB but not of 3 GB. A request of ten citations took 0.2 ms. With a KBART file of a million rows as well, half of them skipped and each with a link of 100 bytes, it started in 7 s and held 0.8 GB, or 2.9 GB during a reload.

## What can give a wrong answer with nothing reported
Neither `--check` nor the log warns of anything in this section, so a librarian has to watch for it. Most of these can tell a reader that an article is available when it isn't.

**In the catalog**
- **The list of issues may lag behind the publisher.** That list is the server's only truth, so a citation of a year can be called available though an unlisted issue isn't.
- **A double issue may be spelled in a way that isn't understood.** `"3, 4"` and `"5 & 7"` are read as names, and `"123-24"` has the numbers 123 and 24. A citation of issue 3, 5 or 124 overlooks such an issue, so write `"3-4"` or `"123-124"` in the catalog.
- **An end at a volume whose number is used twice running can take in both.** If an annual has a volume 1 in 2019 and another in 2020, a holding that ends at volume 1 serves 2020 too. Give that end a date as well.

**In a KBART file**
- **A row for one title, with blank ends, covers the journal's other titles too.** With the demo's journals, such a row for Freshwater Ecology also serves the years when it was Pond Life, and gives them its link.
- **A date beside a volume or issue stands for its whole year.** A row from 2024-06-01, volume 2, also serves that volume's issue of March 2024.
- **A row's first end can mean an issue that began the year before.** A row from 2026-12-01, issue 1, which isn't listed yet, is taken to begin at the issue 1 that's dated `2025-12/2026-02`.
- **A row's last date can mean a cumulative index.** If an index dated `2011/2020` is the one issue that begins on 2011-01-01, a row that ends on that day serves the index and everything that's listed before it.
- **A first date in the middle of an issue leaves that issue out.** A row from 2024-06-15, with no volume or issue, doesn't serve the issue dated 2024-06.
- **A placeholder date such as 2099 is taken as real,** so it can give access beyond the row's volume and issue. Only a first date in 0001 and a last date in 9999 are known to be placeholders.
- **`coverage_notes` and `publication_type` are ignored.** Issues that a note calls missing are still served, and a book's row can be used for a journal that has the same title.
- **A file that's cut short is served as far as it goes.** After a stalled download, the later rows are lost, and the last row's link may be broken.

**In a citation**
- **An unlisted `issn` is ignored beside a title that only one journal has had.** The reader gets that journal's answer, though they may mean another journal of the same name.

## What's proved, and what's only tested
A rule that's proved holds for every input, and `stet prove` checks that it does. A rule that's only tested has been tried on examples and on random inputs, by `stet test --scripts`.

These rules are proved of each citation that means one journal, against the catalog's issues and the institution's own sources:
- It's available exactly when a single source serves, today, every issue that the citation could mean, whatever the others withhold. The most preferred such source is named.
- Its link is that of the named source's first holding that has one and by itself serves all of those issues today. It has none if there's no such holding, or it isn't available.
- It's embargoed exactly when none of those issues is open today, but a single source will serve them all on one later day. The date is the first such day, and the source is the most preferred that serves them all on it.
- It's not held exactly when no source serves any of them today or later, and an unknown issue exactly when there are none.
- Otherwise a date, volume or issue is asked for. Whichever issue is meant, its cover has that detail, and giving it rules out another issue. So a reader who copies each from the cover is asked for at most three, besides an ISSN.

The rules that those answers rest on are proved too:
- A citation could mean exactly the listed issues that fit every detail that it gives. A date fits if they have a day in common, and a volume or issue if they have a number in common or are the same name. An issue such as `"52/1"` has just those two numbers, and a citation of that pair finds only that pair.
- An `issn` that the catalog lists picks its journal, if that journal has had the cited name, and otherwise finds none. Any other `issn` finds no journal beside a shared title, and is otherwise ignored. A citation that gives an `issn` is never asked for one.
- A holding serves an issue exactly when all of the issue is in its range, none of it is missing or in a gap, its date has begun, and no embargo withholds it. `P0D`, `P0M` and `P0Y` withhold nothing.
- Once a holding is loaded, its link changes no status, source or date. That it doesn't change which detail is asked for is only tested.
- Each holding or used row is loaded with its own link, and a source's holdings of a journal keep their order.
- A source serves just what its own holdings and its used KBART rows do, so a skipped row neither gives access nor takes it away.
- A used row fits just one journal, and serves just what a holding in the catalog would with the same ends and embargo. Working out those ends from the row's dates, volumes and issues is only tested, and they can reach beyond the dates that the row gives.
- Once a file has been split into rows, each is either counted as used or listed as skipped, with its line. Printing and logging that report is only tested.
- A loaded catalog has just the journals, issues, sources and institutions that the file lists, with each institution's sources in its order. A name finds just the journals that have had it, and an `issn` is taken as listed just if the file lists it.
- A journal's issues are only accepted if they're oldest first, and the details on their covers can always tell them apart.

These are proved of the reply:
- The reply to an accepted request has its `id`, and one answer for each citation, in order. Or else it asks for padding, and `pad_to` is enough.
- Those answers are the ones described above, except that links may be left out. Links never make a reply too long for a datagram. That each link is kept if there's room for it is only tested.
- The server sends at most one reply to a request, only to its sender, and with at most three times its bytes. It's worked out from one catalog, for today's date in UTC.

The proofs start once the text has been read into dates, numbers, names and rows, so text that's misread can still give a wrong answer. Nor do the proofs cover a lookup that's dropped. So the rest is only tested:
- Tests check how dates, numbers, pairs, ranges, ISSNs, embargoes and links are read from text, when an `issn` counts as left out, which spellings are the same name, and what the JSON's fields and statuses are called.
- They check that a sound catalog is accepted, and that one with any other mistake is refused, such as a range whose end could mean two places. Journals that share an ISSN are refused too, which is why a citation with an ISSN as its `journal` isn't asked for one.
- They check how a KBART file's lines, columns and cells are read, which dates are placeholders, which rows are skipped and why, and that a sound row is used, with or without a link.
- They check which detail is asked for when several would help.
- They check that the server does reply, and that the longest reply without links fits in a datagram.
- They check how long a catalog takes to load, that the server outlives a SIGHUP during its first load, and that it reloads, even during a batch of KBART files.
- They check that ordinary requests are answered during a flood of vague ones, which are dropped after 10 s. No test floods the server with ordinary requests.

Whole requests, from the catalog's text to the reply's, are also compared with a separate model, on random catalogs with irregular issues and every kind of holding. So are random KBART rows.

Indexes and arithmetic that aren't proved safe are checked at run time, where a failure in a lookup loses only that request.

## Edge cases
Ordinary use needs none of this section. NOTES.md has a few finer rules.

### Volumes and issues
Citations, the catalog and KBART rows all spell volumes and issues in the same way.

An em dash or a non-breaking hyphen counts as a hyphen. Numbers that count up by one are a range if they're joined by hyphens, slashes, `&`, `+` or `and`, in any case or spacing. So `"3 & 4"` is `"3-4"`, and `"2/3/4"` is `"2-4"`.

An issue whose two numbers fall, such as `"52/1"`, is found by either number, by a range that includes either, and by the same pair. A citation of such a pair finds only that pair, so `"10/1"` never means `"10/2"` or 10. A holding's ends, gaps and missing issues find issues in the same way.

An issue such as `"3/2020"` is just issue 3, and `"3-4/2020"` is just `"3-4"`. The year isn't taken as a date. That goes for a final slash and a year from 1500 to 2999, after any number, range or pair whose numbers are below 1000. Neither this rule nor the one for falling numbers applies to a volume.

### An `issn` beside a title
If the catalog lists that ISSN, the citation means its journal. But if that journal has never had the title or ISSN in `journal`, the answer is `unknown_journal`.

An `issn` that's null or blank counts as left out. Any other value, whether unlisted, malformed or not text, gives `unknown_journal` beside a shared title, and is otherwise ignored.

### Long replies, and requests that get none
A reply can't be over 65,507 bytes, which 50 answers reach with links of about 1,250 bytes. Every answer is still sent, but each in turn keeps its link only if there's room, and nothing says that a link was left out. To get the others, ask about fewer citations at a time. A long link can also bring on `needs_padding` for a single citation.

A datagram that isn't a JSON object with `citations` gets no reply. Nor does a request that repeats the key `id` or `citations`, or one that needs over 10 s, however often you ask. For a slow one, send fewer citations or more details.

### The catalog
The details on an issue's cover have to rule out every other issue. So the catalog is refused if an unnumbered issue has another's date and volume, until you give it a name such as `"Suppl"`, which its readers then have to cite.

`P0D`, `P0M` and `P0Y` are the same as no embargo. A `P` wall counts from the last day of an issue's date, and an `R` wall from its first. An `R` wall can't be of length zero, and has to be written before any `P` wall.

An issue that's listed ahead of its date is reported as embargoed until that date begins, even if its holding has no embargo.

A holding's `url` that isn't a link refuses the catalog.

### KBART files
The catalog is refused if it names a KBART file and there's no `--kbart`, or the file can't be read, or it lacks or repeats a required column.

A file may have a byte order mark. CRLF, LF and a bare CR each end one line, wherever they stand and in any mix. Cells are trimmed. Blank lines are ignored, but they count in a report's line numbers, which start at 1.

If a file has two `title_url` columns, the first counts. A row that stops short of it, or whose cell isn't a link, is used without one.

A row's ends differ from those in the catalog in three ways:
- A last date that's wholly in the year 9999 counts as blank, and so does a first date that's wholly in 0001. A volume or issue beside it then stands alone, so the catalog has to list it.
- Beside a volume or issue, a date stands for its whole year. If no listed issue then fits, the end is the date alone, as written, provided that's wholly before every listed issue or wholly after.
- A last date that's a single day, with no volume or issue, means the issue whose date begins that day, if exactly one does.

A row is skipped in any of these cases:
- It finds no journal, or more than one.
- Its depth is neither blank nor `fulltext`.
- The source's own `holdings` name its journal.
- It isn't UTF-8, even if the fault is only in its `title_url`.
- It has more cells than the first line, or stops short of a required column.
- It would be refused as a holding in the catalog.

### Starting and reloading
At the start, a catalog that has a mistake or doesn't fit in memory ends the server with code 2. But if a SIGHUP came during that load, the server reads the file again. If the file is replaced during a first load that succeeds, the server answers from the old one until it has read the new one. A server that can't listen on its address exits with 1.

A changed KBART file starts a reload once none has changed for a second or two. A reload that's under way finishes and is served first, and another follows with no signal.
