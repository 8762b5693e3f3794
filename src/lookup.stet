// Answers citations from the catalog.
import ./catalog { Catalog }

pub data Citation { journal: Text }
pub type Answer = not_held | needs_issn | unknown_journal

pub fn answer(known: Catalog, citation: Citation) -> Answer {
  match known.journals_named(citation.journal) {
    [] => :unknown_journal
    [_] => :not_held
    else => :needs_issn
  }
}
