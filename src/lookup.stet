// Answers citations from the catalog.
import ./catalog { Catalog }
import ./issues { Details }

pub data Citation { journal: Text, details: Details }
pub type Answer = not_held | needs_issn | unknown_journal | unknown_issue

pub fn answer(known: Catalog, citation: Citation) -> Answer {
  journal = match known.journals_named(citation.journal) {
    [] => return :unknown_journal
    [only] => only
    else => return :needs_issn
  }

  candidates = citation.details.candidates(known.journals[journal].issues)
  if candidates.is_empty() { :unknown_issue } else { :not_held }
}
