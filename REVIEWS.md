# Reviews
The questions below are all settled, and NOTES.md has the rules. The bugs that are still there are under
"Known limits" in README.md.

## 2027-01-09, of 60ad84f
Four bugs, none of them in what's proved. The cases start from "Blue Harbor": Ann has 40 shares, Bo 25,
Cy 20 and Di 15, and the offer is for $250,000. Ann and Cy vote to sell, and Bo and Di to keep.

### What was tried
- **On the built server:** strangers, former owners, racing pledges, receipts and payouts, a kill and a
  restart, extreme amounts, dates and indexes, a title with mail headers in it, a relay that refuses
  some addresses, and 1,001 artworks with offers. All were handled rightly.
- **In scenes, with the page:** namesakes, stale screens, lost replies, going back during a question,
  three defaults in one offer, mail outages, amounts typed in four locales, deadlines in twelve, random
  clicks, and 50 owners at the highest price, on a phone and in print.

### Bugs, worst first
**1. The director can't tell two payers with the same name apart, so the one who paid can be put in default.**
- *Input:* Bo and Di are both named "Bo Lind", at bo@example.com and di@example.com, and are entered in
  the order Ann, Di, Cy, Bo. Each pledges for 30, and the director calls for payment. Bo pays his
  $75,000, and the director goes to record it.
- *Right answer:* The director can see which row is Bo's. NOTES.md says "The director chooses people by
  their email addresses, since anyone can take any name", and a transfer does show them.
- *What it did:* Both rows read "Bo Lind, $75,000.00, $0.00, $75,000.00", and the form says only
  "Receipt from Bo Lind". No address is on the screen. The owners' table below lists Bo ahead of Di, but
  the first payer's row is Di's, so a receipt entered there went to her. At the deadline the question
  was "Put Bo Lind in default?", and Bo, who had paid, lost his pledge for good. Di kept hers, with his
  $75,000 to her credit.

**2. A request to pay or vote is lost after three days without mail, though its deadline is still ahead.**
- *Input:* Bo pledges for 40 and Di for 20. While the mail relay is down, the director makes a call that
  allows 14 days. The relay comes back 74 hours later.
- *Right answer:* Bo and Di are mailed then, with 11 days left. NOTES.md drops a held-up request only
  "at its deadline, or once there's been a later call or default, or the offer has closed".
- *What it did:* Neither was ever asked to pay, even after a restart. Both were then put in default, and
  that mail was the first that they got about the call. After 70 hours, both requests do go. The request
  to vote was lost likewise, after a four-day outage in a seven-day vote.

**3. A held-up mail asks keepers to pledge for a work that's already been sold.**
- *Input:* With the same pledges, Bo pays and Di doesn't. While the relay is down, Di is put in default,
  Bo passes, the buyer pays, and the sale is recorded. Then the relay comes back.
- *Right answer:* Bo isn't asked to pledge. NOTES.md drops such a request once the offer has closed.
- *What it did:* Beside the mail about the sale, Bo got "The other keepers can still stop the sale, by
  pledging for those shares by 2027-03-22 at 13:00 UTC", which was a week away.

**4. A statement's large totals run into each other.**
- *Input:* Everyone votes to sell for CHF 2,500,000. The sale is paid and recorded, and Ann is paid out.
  She opens her statement on a phone that's 390 pixels wide.
- *Right answer:* She can read "Received CHF 2,500,000" and "Paid out CHF 1,000,000".
- *What it did:* The two figures touch, and the second runs off the screen as "CHF 1,000,00". With
  CHF 5,000,015,000.01 received, they're drawn over each other, in print too.

### For the owner to decide
Each of these was seen, and the rules allow it.
- **Should recording an outcome be refused from a screen that's behind?** Di paid $10,000 and defaulted,
  and Bo covered her shares and paid. While one director was confirming "Record the buyout", another
  voided Di's receipt. The outcome was accepted with no warning, so her refund is gone, and can't be
  restored. No question before an outcome mentions void receipts.
- **Should the same money be able to count twice?** This is the open question in NOTES.md. Di's $50,000
  was voided, entered again, and restored while another screen was confirming the buyout. The gallery
  then owes her $50,000 that it never had, for good.
- **Should removing an artwork be silent?** One with a recorded transfer, but no offer, was removed 300
  days after it was added. Nobody was mailed, and Ann's screen said "You have no shares just now". A
  transfer is mailed so that shares can't vanish without a word.
- **Should a keeper be disabled while they owe money?** Bo covered all 60 shares, and was disabled and then
  called on. His mail has no amount, and he couldn't sign in to see it. He was enabled at the deadline,
  and put in default at once.
- **Should a void after the deadline leave time to object?** Di paid in full and on time. At the deadline
  her receipt was voided, and she was put in default at once. Restoring it didn't give her pledge back.

## 2027-01-09, a second review, of f1fd0ba
Four more bugs, none of them in what's proved. The program is the same as above, and so are the people and
the offer.

### What was tried
- **On the built server:** pictures that are empty, too large, disguised or asked for by a former owner,
  two directors who demote each other at once, an ADMIN_EMAIL that's changed or taken, missing mail
  settings, and a restart with 3,000 accounts, 300 offers and 1,000 transfers. All were handled rightly.
- **In scenes, with the page:** invitations that are repeated, expired or disabled, the order of mail after
  an outage, the person picker, drafts, sorting, two uploads at once, a vote that's confirmed after its
  offer was replaced, a session that ends during a pledge, a deadline that passes on screen, daylight
  saving, a sole owner, and long and right-to-left names at four widths.
- **Not tried:** a backup and its restore, since `stet deploy docker` needs a tool that wasn't installed.

### Bugs, worst first
**1. After a short mail outage, a keeper is told that a payment counts when it's void.**
- *Input:* Bo pledges for 40 and Di for 20, and both pay on the call. Di's receipt is voided. While the
  relay is down for 20 minutes, the director restores it. The relay comes back, and they void it again.
- *Right answer:* Di can tell from her mail that the void came last, and that she has to pay.
- *What it did:* She got "That payment no longer counts", dated 09:21, and then "That payment counts
  again", dated 09:28. Neither says when its step was taken. She owed $50,000, and her next mail was
  about her default. In the same way, "Your payment for Blue Harbor has been received" followed the mail
  about its void, and "Please pay the gallery" followed the mail about a receipt for all that she owed.
  An outage of one minute was enough to swap a void and a restoration.

**2. Enabling an invited owner leaves them locked out, and an offer goes ahead without them.**
- *Input:* The director invites Eve, and transfers Di's 15 shares to her. An hour later, before she has
  used her link, they disable her account and enable it again. Then they enter the offer.
- *Right answer:* Once she's enabled, Eve can get in and vote, or else the offer is refused as it is for a
  disabled owner. Her invitation says that it lasts a week, and NOTES.md says "No director can lock an
  owner out of a vote or a buyout".
- *What it did:* She was mailed a request to vote, but her link said "This link has been used or has
  expired". "Get a new link" sent nothing, though it does for an invitee who was never disabled, and
  "Create an account" refused her. The director saw only "Invited", as before. Ann and Cy voted to sell,
  the time ran out, and her shares were sold. She's told to ask for another invitation, but the director
  is never told that she needs one.

**3. On a phone, the first screen cuts off an owner's deadline.**
- *Input:* Di opens her collection on a phone that's 390 pixels wide, during the vote, the buyout and the
  call.
- *Right answer:* She can read when she has to act. NOTES.md says "A deadline is shown to the minute, with
  its year and time zone".
- *What it did:* The lines read "The Marlow Trust offers $250,000. Vot…", "60 shares still uncovered. P…"
  and "For your pledge, due by Mar …". She has to open the artwork to learn the date. At 360 pixels, an
  offer of $12,500,000 reads "offers $12,500,0…".

**4. A picture that was chosen by mistake can replace the one that corrected it.**
- *Input:* The director chooses wrong.gif, whose upload takes eight seconds. A second later they choose
  right.gif, which goes at once.
- *Right answer:* The artwork keeps right.gif, which was chosen last.
- *What it did:* It had right.gif until the first upload ended, and then wrong.gif, with no message.

### For the owner to decide
Each of these was seen, and the rules allow it.
- **Should an offer be entered while an owner's invitation has expired?** Eve's was eight days old, so she
  couldn't sign in or get a new link. The offer was accepted with no warning, and listed her as "Not
  voted". People shows "Invited" for a live invitation and a dead one alike. Typing her into "Invite
  someone" again let her in, but her menu doesn't offer that.
- **Should inviting someone again rename them in closed statements?** Eve never accepted, and her shares
  were sold and paid out. Inviting her address again as "Zed" made Ann's statement say that Zed was paid.
- **Should a former owner be able to find all of their statements?** Di paid $50,000 in a buyout, and later
  transferred her shares. Her first screen lists nothing, and the artwork's says only "You no longer have
  shares in that artwork". She can read the statement only if she has kept its address or its mail.
- **Should taking back a pledge need confirming?** It's one click, beside "Pass", which does ask. Bo took
  back his 40, Di then pledged for all 60, and that was final.
- **Should a disabled owner be told that the work has been sold?** Ann was disabled once the sale was
  decided, and enabled just after it was recorded. She was owed $100,000, and got no mail about the sale.
