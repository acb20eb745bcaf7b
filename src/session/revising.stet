// Taking up a poem that an editor returned.
part of session

pub spec fn Session.has_begun_revising(self, receipt: Int, lines: [Text]) -> Bool {
  @revises == receipt and @repair is none and not @has_left_out and has_just(@draft, lines)
}

spec fn has_just(draft: Draft, lines: [Text]) -> Bool {
  draft.places.size == lines.size and every i in 0..lines.size {
    draft.places[i] is some(line) and is_as_typed(line, lines[i])
  }
}

// Puts a returned poem's lines on the page. They're judged afresh, since the table may have
// changed.
pub fn Session.revise(edit self, receipt: Int, lines: [Text]) -> Reply {
  claim if fails {
    identical(self, old self)
  } else {
    (old self).is_blank() and @has_begun_revising(receipt, lines)
  }

  claim identical(@draft.meters, old @draft.meters)

  if @repair is not none or @draft.places.any(held => held is not none) { fail Refusal.not_blank }

  draft = draft_of(@draft.meters, lines) catch _ { fail Refusal.outdated }
  self = Session { draft, revises: receipt }
  @show()
}

fn draft_of(meters: Frozen<List<Meter>>, lines: [Text]) -> Draft {
  claim if succeeds { has_just(result, lines) and identical(result.meters, meters) }

  var draft = Draft(meters)
  for text in lines {
    draft.add(verse.parse(text))
    _ = tasks.yield_now()  // Under the largest table, a whole poem takes over a second.
  }

  draft
}
