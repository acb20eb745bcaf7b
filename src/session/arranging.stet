// WITHDRAW and MOVE, which rearrange the lines that the draft already has.
part of session

fn Session.withdraw(edit self, line_number: Int) -> Reply {
  if @repair is not none { fail Refusal.in_repair }
  restored = @draft.withdraw(line_number - 1) catch _ { fail Refusal.no_line }
  heading: List<Text> = ["restored: {names(restored)}"]
  Reply { details: heading + @learned(), status: "OK withdrew line {line_number}" }
}

fn Session.move_couplet(edit self, from: Int, to: Int) -> Reply {
  if @repair is not none { fail Refusal.in_repair }
  @draft.move_couplet(from - 1, to - 1) catch refusal {
    :bad_opening(couplet, fault) = refusal else fail Refusal.no_couplet
    fail Refusal.bad_opening(couplet, diagnosis.explain_rhyme(fault))
  }

  @has_left_out = false
  @show()
}
