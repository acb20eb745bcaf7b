// WITHDRAW and MOVE, which rearrange the lines that the draft already has.
part of session

// WITHDRAW n takes out line n and no other, if it's there and no line is under repair.
spec fn obeys_withdraw(n: Int, before: Session, after: Session, outcome: Outcome) -> Bool {
  if before.repair is none and is_filled(before.draft.places, n - 1) {
    outcome is :replied(reply)
      and reply.status == "OK withdrew line {n}"
      and after.draft.places == before.draft.places.with_item_at(n - 1, none)
      and after.repair is none
  } else {
    outcome is :refused(_)
  }
}

fn Session.withdraw(edit self, line_number: Int) -> Reply {
  if @repair is not none { fail Refusal.in_repair }
  restored = @draft.withdraw(line_number - 1) catch _ { fail Refusal.no_line }
  heading: List<Text> = ["restored: {names(restored)}"]
  Reply { details: heading + @learned(), status: "OK withdrew line {line_number}" }
}

// MOVE a b moves that couplet and answers as SHOW does. With both couplets there and no repair,
// it's only refused if the poem would have no form in that order.
spec fn obeys_move(a: Int, b: Int, before: Session, after: Session, outcome: Outcome) -> Bool {
  if before.repair is not none { return outcome is :refused(:in_repair) }
  if not has_couplets(before.draft.places, a - 1, b - 1) { return outcome is :refused(:no_couplet) }

  spec moved = with_move(before.draft.places, a - 1, b - 1)
  match outcome {
    :replied(reply) =>
      after.draft.places == moved and after.repair is none and reply == after.show()
    :refused(refusal) => refusal is :bad_opening(_, _)
      and min(a, b) == 1
      and every scheme: Scheme { not has_form(moved, after.draft.meters.value, scheme) }
  }
}

fn Session.move_couplet(edit self, from: Int, to: Int) -> Reply {
  if @repair is not none { fail Refusal.in_repair }
  @draft.move_couplet(from - 1, to - 1) catch refusal {
    :bad_opening(couplet, fault) = refusal else fail Refusal.no_couplet
    fail Refusal.bad_opening(couplet, diagnosis.explain_rhyme(fault))
  }

  @has_left_out = false
  @show()
}
