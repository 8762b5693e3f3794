# Notes

## Open questions about the spec
- **Which issues could a citation mean?** We take it to be those that the catalog lists for the journal and that agree with every detail given. So the catalog has to list every issue, held or not. If it lags behind the publisher, a citation of just "2027" is judged without the newest issue.
- **Does a title say which years are meant?** We say no, since databases often cite old issues by a new title and the reverse. Any title or ISSN stands for the journal's whole run, in a citation and in a holding. Journals that merge or split are separate journals.
- **What if some of the issues that a citation could mean are open, and others are embargoed?** We ask for a detail. A date would tell the reader to wait for an article that may be open now.
- **Who may ask?** The spec has no sign-in, so anyone who can reach the port may ask about any institution.

## Rules that must always hold
1. If I'm told that an article is available, that one source lets me read today every issue that my citation could mean.
2. If any of my library's sources does that, I'm sent to the one that my library prefers. An embargo on one source never hides access through another.
3. If I'm told to wait, there's nothing that I could read now, and the date is the first on which a single source covers my citation.
4. I'm only told that my library lacks an article if it holds none of the issues that I could mean.
5. I get one answer for each citation, in the order that I sent them, even if some are malformed.
6. I get the same answer whichever of a journal's titles or ISSNs I cite, unless another journal has that title too.
7. I'm only asked for a detail that tells the possible issues apart.
