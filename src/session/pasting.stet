// A proof that a pasted poem isn't filed without some of its rows. The desk doesn't run this code.
part of session

// These are the rows that a poet would miss.
spec fn with_text(rows: [Text?]) -> [Text?] {
  rows.filter(row => row is not some(text) or has_text(text))
}

// **Pasting.** If a blank page is sent only LINEs and rows that can't be read, and can then be
// submitted, the poem has every one of them that had any text, in order. A row here is a LINE's
// text, or none for text that couldn't be read. Only tests call this: it's here for its claim.
pub fn pasted(meters: Frozen<List<Meter>>, rows: [Text?]) -> Ghazal fails Refusal {
  claim if succeeds {
    spec filed = result.couplets.flat_map(couplet => [couplet.first, couplet.second])
    spec sent = with_text(rows)
    filed.size == sent.size
      and every i in 0..sent.size { sent[i] is some(text) and is_as_typed(filed[i], text) }
  }

  var session = Session(meters)
  for at, row in rows {
    invariant if session.repair is none and not session.has_left_out {
      spec sent = with_text(rows[..at])
      session.draft.places.size == sent.size and every i in 0..sent.size {
        session.draft.places[i] is some(line) and sent[i] is some(text) and is_as_typed(line, text)
      }
    }

    match row {
      some(text) => _ = session.run(:line(text)) catch _ { continue }
      none => session.leave_out()
    }
  }

  session.finished()
}
