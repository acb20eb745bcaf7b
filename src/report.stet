// How saved poems are shown to those who may read them.
import ./inbox { Page, Submission }
import ./reply { Reply }

pub fn poem(receipt: Int, saved: Submission) -> Reply {
  var details: List<Text> = [
    "poet: {saved.poet}",
    "received: {saved.received}",
    "key: {if saved.owner is none { "no" } else { "yes" }}",
    "status: {saved.status()}",
  ]
  if saved.answer?.note is some(note) { details.push("note: {note}") }
  if saved.revises is some(earlier) { details.push("revises: {earlier}") }
  if saved.revised_as is some(later) { details.push("revised as: {later}") }
  details.push("meters: {saved.meters.join(" ")}")
  details.append(saved.scheme.described())
  for place, line in saved.lines { details.push("{place + 1}: {line}") }
  Reply { details, status: "OK poem {receipt}" }
}

// The names are the protocol's.
pub type Listing = waiting | answered | yours

pub fn list(page: Page, listing: Listing) -> Reply {
  details = page.entries.map(entry => {
    status: Text = if listing is :waiting { "" } else { "{entry.status}, " }
    "{entry.receipt}: {status}{entry.couplets.with_noun("couplet", "couplets")} by {entry.poet}"
  })

  Reply { details, status: "OK {page.entries.size} of {page.total} {listing.name}" }
}
