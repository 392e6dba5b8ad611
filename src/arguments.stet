// Reads the quantities and the options that were typed on the command line.
import ./bad_input { BadInput }
import ./figures { spells_share }
import ./numbers { Count, Share }
import ./pricing { Terms }
import ./sheet { Sheet }

pub fn read_quantity(text: Str) -> Count {
  claim if succeeds { figures.spells_count(text.bytes, result) }

  figures.parse_count(text) else fail BadInput.quantity(text)
}

// Whether these are the quantities as they were typed, or the sheet's own if none was.
pub spec fn are_asked_for(counts: [Count], sheet: Sheet, asked: [Text]) -> Bool {
  if asked.is_empty() { return counts == sheet.ladder }
  counts.size == asked.size
    and every at, text in asked { figures.spells_count(text.bytes, counts[at]) }
}

pub fn read_quantities(sheet: Sheet, asked: [Text]) -> List<Count> {
  if asked.is_empty() { sheet.ladder } else { asked.map(read_quantity) }
}

fn read_share(option: Str, text: Str) -> Share {
  figures.parse_share(text) else fail BadInput.share(option, text)
}

// Whether these are the sheet's terms, with the margin as it was typed if one was.
pub spec fn have_typed_margin(terms: Terms, own: Terms, typed: Text?) -> Bool {
  text = typed else return terms == own
  pricing.only_raises_margin(terms, own) and spells_share(text.bytes, terms.shares.min_margin)
}

// Returns the terms that a list is priced on.
pub fn read_margin(terms: Terms, typed: Text?) -> Terms {
  claim if typed is some(text) {
    succeeds
      == (figures.parse_share(text) is some(margin)
        and margin >= terms.shares.min_margin
        and margin + terms.shares.commission < 100)
  }

  text = typed else return terms
  margin = read_share("--margin", text)
  terms.with_margin(margin) catch reason {
    match reason {
      :below_minimum => fail BadInput.margin_too_low(terms.shares.min_margin)
      :leaves_nothing => fail BadInput.margin_too_high
    }
  }
}

pub spec fn is_typed_discount(discount: Share?, typed: Text?) -> Bool {
  text = typed else return discount is none
  discount is some(percent) and spells_share(text.bytes, percent)
}

pub fn read_discount(typed: Text?) -> Share? { read_share("--discount", try typed) }
