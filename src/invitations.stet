// Fresh invitations, for people who haven't accepted theirs. A link lasts a week, so an owner could
// otherwise be asked to answer an offer with no way to sign in.
import server/jobs { Queue }
import server/members { ResetMails }
import server/password_reset
import server/saved_state { Tx }
import ./state { database }

// Call this when people are enabled again, or get a chance to vote or pledge. Each who hasn't
// accepted is mailed a new link, which replaces their earlier one and any that's waiting to go.
pub fn renew(edit tx: Tx, ids: [Text]) {
  for id in ids {
    if is_invitee(tx, id) { password_reset.queue_code(edit tx, id, database) }
  }
}

// Call this when a notice has reached someone. A notice outlasts any outage, but Stet gives up on
// an invitation's mail after three days, so the one that went with it may have been lost.
pub fn renew_if_lost(edit tx: Tx, id: Str) {
  if not is_invitee(tx, id) { return }
  was_lost = retry_mail(edit tx, id)

  // Sending the lost one isn't enough, since its week would count from when it was first tried.
  if was_lost { renew(edit tx, [id]) }
}

// Has their invitation's mail tried again now, and returns whether Stet had given up on it. There's
// no way to ask that outright. But `count_for` leaves out a mail that's been given up, so it rises
// just when the retry brings one back.
fn retry_mail(edit tx: Tx, id: Str) -> Bool {
  waiting = ResetMails {}.count_for(tx, id)
  ResetMails {}.retry_now_for(edit tx, id)
  ResetMails {}.count_for(tx, id) > waiting
}

fn is_invitee(tx: Tx, id: Str) -> Bool { tx.members.get(id)?.invited == true }
