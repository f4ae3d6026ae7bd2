// Finds the old version's own term for a formula of outdated values. Advice may hand on an outdated
// result as it is, and then what the old version worked out from that result is good again.
import ./loops { forever }
import ./terms { TermId, Terms }

// It's the same value only before the position `until`, where some other part of it is outdated.
pub data Former { term: TermId, until: u32 }

pub type Formers { known: List<Former> }  // by term

// Takes the position from which each of the versions' terms is outdated.
pub fn Formers.new(expiries: [u32]) -> Formers {
  Formers {
    known: List.filled_by(expiries.size, id => Former { term: TermId(id), until: expiries[id] }),
  }
}

pub fn Formers.of(edit self, wanted: TermId, edit table: Terms) -> Former {
  for id in @known.size..=wanted {
    term = table.at(TermId(id))
    former = match term.form {
      :apply(op, a, b) => Former {
        term: table.apply(op, @known[a].term, @known[b].term, term.owner),
        until: min(@known[a].until, @known[b].until),
      }
      :outdated(inner) => Former { term: inner, until: forever }
      else => Former { term: TermId(id), until: forever }
    }

    @known.push(former)
  }

  @known[wanted]
}
