# Journal Access Lookup

A UDP server that tells a search page which library source covers each article, allowing for title changes, missing issues and moving embargoes.

    stet build
    tmp/main --listen 127.0.0.1:9000 --catalog demo/catalog.json

Then ask it, from bash:

    exec 3<>/dev/udp/127.0.0.1/9000
    citations='{"journal":"Pond Life","date":"2025"},{"journal":"Pond Life","date":"2024"}'
    echo '{"id":"q1","institution":"Northfield","citations":['"$citations"']}' >&3
    dd bs=64k count=1 status=none <&3

It replies:

    {"id":"q1","answers":[{"status":"available","source":"Publisher Direct"},{"status":"needs_detail","detail":"issue"}]}

There's no sign-in, encryption or quota for each sender, so listen only where your callers are.

## Requests
A request is one datagram of JSON, and so is its reply. If no reply comes, ask again. A request has an `institution`, up to 50 `citations`, and optionally an `id`, which is text of up to 100 bytes that the reply repeats.

A citation has a `journal`, which is any title or ISSN that the journal has had. It may have any of these, and other fields are ignored:
- `date`: `2026`, `"2026-03"`, `"2026-03-15"`, or a range such as `"2025-12/2026-02"`
- `volume` and `issue`: a number, a range such as `"3-4"`, or a name such as `"Suppl 1"`

The reply's `answers` are in the order of the citations.

| `status` | Meaning | With |
|-|-|-|
| `available` | One source covers every issue that the citation could mean | `source`, the most preferred that does |
| `embargoed` | None of those issues is open yet, but one source will cover them all | `source` and `available_on`, the soonest |
| `needs_detail` | It matters which issue or journal is meant | `detail`: `volume`, `issue`, `issn`, or `date`, which may mean a more exact one |
| `not_held` | The institution has none of those issues | |
| `unknown_journal`, `unknown_issue` | The catalog lists nothing that fits | |
| `invalid` | The citation is malformed | `reason` |

A refused request gets an `error` in place of answers: `unknown_institution`, `too_many_citations`, `bad_request` with a `reason`, or `needs_padding`. That last keeps a forged request from flooding someone else. Add spaces until the request has `pad_to` bytes, and send it again. A datagram gets no reply unless it's a JSON object that has `citations`.

## The catalog
It's one JSON file, and demo/catalog.json shows every part.
- **`journals`** have `titles`, `issns` and `issues`. List every issue under all of the journal's titles, oldest first. Each has the `date` on its cover, and a `volume` and an `issue` if it has them.
- **`sources`** have a `name` of up to 100 bytes, and `holdings`. A holding has a `journal`, and may have:
  - `from` and `to`, which are both included. Each has a `date`, `volume` or `issue`, as a citation does. An end that's left out is open.
  - `missing`, a list of such details, and `gaps`, a list of ranges with a `from` and a `to`.
  - `embargo`, as in KBART. `P1Y` withholds this calendar year, `P6M` this month and the five before it, and `P30D` today and the 29 days before it.
- **`institutions`** have a `name`, and `sources` with the most preferred first.

The server reloads the file when it changes, or on SIGHUP. Replace it by renaming a new one over it. A mistake is logged with its place in the file, and the last good catalog stays in use. At the start, it ends the server with code 2.

With 50,000 journals and 5 million issues, the server started in 6 s and held 0.7 GB, or 2.3 GB at the peak of a reload. A request of ten citations took 0.2 ms.

## What's proved, and what's only tested
Proved, for the issues that a citation is found to mean and the holdings that are found for the institution:
- It's available exactly when a single source serves all of those issues today, whatever the others withhold. The most preferred such source is chosen.
- It's only embargoed if none of them is open today. The date is the first on which a single source serves them all.
- It's only not held if no source ever serves any of them.
- An embargo lifts on the day that its wall passes the issue.
- A volume, issue or date that's asked for differs between two of the issues.
- An accepted request gets one answer for each citation, in order, and no reply has more than three times its request's bytes.

Only tested: finding the journal and the institution's holdings, whether an issue fits a citation or lies in a range or a gap, which detail helps most, reading and writing JSON, the catalog's checks, reloading, and the server under load. Whole lookups, from the catalog's text to the answer, are compared with a separate model on generated libraries.

Indexes and arithmetic that aren't proved safe are checked at run time, where a failure in a lookup loses only that request.
