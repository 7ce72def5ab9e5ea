# Sell or Buy Us Out

A web app for a gallery that looks after jointly owned artworks. The director records each work's owners and enters any outside offer. The owners vote by their shares, and if more than half are for selling, the keepers may pledge to take over the sellers' shares at the offered price. Everyone sees what they'd get or pay, and how many shares are still uncovered. The director calls for payment and records what comes in, and can void a receipt or restore one. Once that's all there, they record the outcome, and each owner gets a statement of what the gallery owes them. A keeper who doesn't pay can be put in default, which reopens the buyout for the others, and if the buyer doesn't, the sale falls through. The app moves no money.

NOTES.md has the rules.

## Starting it

    ADMIN_EMAIL=you@example.com ADMIN_PASSWORD=a-long-password stet run --watch

Open http://127.0.0.1:8081 and sign in with those, as the director. Invite some collectors under People, and add an artwork. `stet run` prints the mail that it would send, with each invitation's link. It starts with no settings too, but then nobody is the director.

    stet prove              # proves the claims
    stet test --scripts     # runs the tests, which need Node 22.15 or later, Chromium and Python 3

## What's proved
These hold for every change that the server can make, including any that's added later. They're also checked each time that one is saved.

Shares and offers:
- An artwork's total number of shares never changes. Shares move only by a buyout or a recorded transfer. But until it has had an offer, a director can remove the whole artwork, with its history, and nobody is mailed.
- An offer allows at least a day to vote and another to pledge, and is entered with both deadlines within a year. Its terms and the order of its owners don't change.
- Only an owner changes their vote, and only while voting is open. Only a keeper pledges or passes, and only during the buyout. Nothing but a default changes anyone else's answer.
- Only a director changes anything else about an artwork, or its picture.
- The keepers' pledges never add up to more than the shares on sale.
- An offer is withdrawn only while voting is open, and half the shares or fewer stand voted to sell.
- A sale is recorded only if more than half the shares voted for it, the keepers didn't cover them all, and their time is up or they've all passed or defaulted.
- Once voting has ended with more than half for selling, only two things stop the sale: a buyout that covers every share being sold, or the buyer's default. A buyout gives each keeper just what they pledged for.
- An artwork's label doesn't change while it has an open offer, and the offer keeps that label for good.
- A closed offer is never removed or edited, except to mark an amount that it owes as paid, whole and once.

Payments:
- No buyout moves shares, and nothing is recorded as sold, until it's been called for and paid in full.
- A call is made only for a decided sale or buyout, and its deadline is fixed, 7 to 90 days away.
- A receipt is recorded only while a call stands, for no more than its payer still owes. Its payer, amount and date never change.
- No receipt or restoration takes a payer above the most that a call in that offer has charged them. For a call whose default an earlier release saved, that's taken to be the sellers' whole proceeds.
- Only a director voids or restores a receipt, and only until the offer closes. Every void and every restoration stays with its receipt. Neither changes anyone's shares, vote or pledge, or undoes a default.
- Nobody is put in default before their deadline, or when paid up.
- In a buyout, a default takes the whole pledge of every keeper who owes, and they never pledge again in that offer. The others' passes are cleared, and they can't pledge less than they had. Unless every keeper has passed or defaulted, nothing is sold for seven days, or before the original deadline.
- For a closed offer, the receipts that aren't void always equal what's been paid out plus what's still owed, to the cent.
- Each step of a payment is dated by the server's clock as it's saved, and that date never changes. So is a new artwork, a transfer, and an offer's entry and outcome.

The rest is proved of the code as it is today.

What's accepted and saved:
- A vote, a pledge, a pass, a new artwork's owners, a transfer, an offer's terms, an outcome, a call, a receipt, a void and a restoration are saved as they were sent.
- A payout marks the chosen amount as paid. That it marks no other is only tested.
- A call, a receipt, a void, a restoration or a default is refused from a screen that has missed any of those in that offer. **Recording an outcome isn't.** It closes the offer with the receipts as they then stand, even if another director has just voided or restored one.
- Nobody is disabled while they have shares in an artwork whose offer is in its vote or its buyout. No offer is entered, or buyout reopened, while an owner is disabled.
- From a screen that's up to date, an owner's vote is accepted while voting is open, and a keeper's pledge whenever it fits and no default rules it out. A decided outcome can be recorded once it's been paid for. That other valid requests are accepted is only tested.

Amounts:
- The owners' proceeds add up to the price, and each is less than a cent from exact. In a full buyout, the keepers' costs add up to the sellers' proceeds, and a keeper with no pledge pays nothing.
- A keeper's cost is less than a cent from their pledge's part of the sellers' proceeds. Those are rounded too, so it can differ from the shares' value at the offered price, by less than a cent plus half a cent for each owner. The tighter limit in NOTES.md is only tested.
- A keeper is charged what they were quoted, or a cent less if the quote said "up to", whatever the others pledge meanwhile. That the page quotes from the right figures is only tested.
- When the gallery's debts are worked out, proceeds go only to someone whose shares were sold, and are less than a cent from their exact part. A refund is just what its payer paid and wasn't charged. That those are the debts that get saved, with nobody left out or listed twice, is only tested. Their total is proved.

What the server sends:
- An open offer and a statement list each of the offer's owners once. The shares, vote, pledge, proceeds and cost beside a name are that owner's, and the totals agree with them. Which owner gets an odd cent is only tested.
- Both have every receipt, with its voids and restorations. A statement also has the label that its offer kept, and each amount that's owed or paid out. The names beside those amounts and receipts, and the lists of calls, defaults and what's left to pay, are only tested.
- An artwork's screen goes only to a director or a current owner. A statement goes only to them and to whoever took part in that offer, who can read it for as long as they can sign in.
- A stranger who asks for an artwork's screen or statements gets the same reply as if it didn't exist. A former owner learns nothing from them of its label now, who owns it, its transfers or its open offer. This doesn't cover how long a reply takes, or any other request.
- The request for an artwork's email addresses gives none to anyone but a director. That no other reply has one, and that each is shown beside the right name, is only tested.
- Requests can read a saved artwork in only two ways. One gives all of it to a director or a current owner, and the other gives someone the closed offers that they took part in.

The page:
- It asks for confirmation before it sends a pledge, a pass, an outcome, a void, a restoration, a default or a payout. Taking a pledge back, or undoing a pass, needs none. What each question says is only tested.

Where the proofs stop:
- They don't say that an owner can sign in, or has heard of an offer or a call, before its deadlines.
- They go by what the director recorded. "Paid" means that there are receipts under that person's account, which aren't void.
- They take the page's word for what its screen showed. That it reports this truly is only tested.
- They trust Stet's store and libraries, that sign-in finds the right person, and that changes are saved one at a time.
- They judge each change, and not what an earlier release saved.
- They don't rule out a request that panics, though one that does saves nothing. A limit such as 50 owners is checked at run time wherever it isn't proved.

## What's only tested
- Keepers who pledge at the same moment, a pledge that races the end of its stage, a withdrawal that races the deciding vote, an offer that's entered or reopened as an owner is disabled, two directors who record the same receipt, restoration or payout, and a receipt, void or restoration that races a default or an outcome. The gate tries about eight orders of each, and `stet test --for 1m src/answers.tests src/disabling.tests src/payments.tests src/defaults.tests src/restorations.tests` tries many more.
- Stale screens, lost replies and restarts. src/ledger.tests makes random moves on the server, and compares each with a plain ledger.
- That an earlier release's data opens, that its offers can be finished, and that they keep the labels that they showed. Those that closed before payments were tracked owe nothing. A receipt that was voided then keeps its dates, and can be restored. An offer in which money already counts twice can still close, and mail that was held up still goes. The tests in src/old_data/ run the server on files that five of them wrote.
- That strangers and former owners learn nothing from the other routes, and who may see a picture.
- The order of the register, which a new offer copies, and that the page sends the person whom the director chose.
- That every transfer is mailed, and what the mail says. src/transfer_mail.tests draws transfers among outages, restarts and offers.
- That mail about an offer and its payments goes to the right people, however late, and in order. src/late_mail.tests draws offers among outages, refusals and restarts, and compares the mail with a plain post office's.
- That an owner who hasn't accepted gets a fresh invitation with each chance to vote or pledge. src/invitations.tests draws offers for one who never does.
- The figure in a restoration's refusal, the other mail, signing in, invitations and roles, the first screen's lists of tasks and of what's owed, an artwork's history, and how the page draws any figure or date.

test/largest.py takes 50 owners and a million shares through a buyout and its payments on the built server. That can't wait for a deadline, so src/model/debts.tests draws defaults among up to 50 owners.

## Worth knowing
- Directors are trusted with the register. One can transfer anyone's shares between offers, without their consent. That's mailed to both people, and shows in the artwork's history. One can also disable or demote another director.
- Directors are trusted to record payments truthfully. The app can't tell whether money came or went, and a director who voids a true receipt after its deadline can put its payer in default at once. Restoring the receipt gets its payer their refund, but not their pledge. A part payment can still be entered twice, or entered again and restored, within what its payer was charged. The question before a restoration names any other receipt of theirs for that amount. Each receipt, void and restoration is shown to the owners, and mailed to the keeper. A director who owns shares can record their own payments.
- An owner's account can't be disabled during a vote or a buyout. If it's stolen meanwhile, the remedy is a password reset: its owner chooses "Forgot your password?", and setting the new one signs the account out everywhere.
- A picture is kept as it was uploaded, so remove any location from a photo first.

## Known limits
- An invitation lasts a week, even if the vote or the buyout lasts longer, and a mail outage uses up some of that. After it, "Get a new link" sends nothing, and People still says "Invited". The invitee has to wait for their next chance to vote or pledge, or for a director to invite their address again.
- The mail about a default says that the other keepers can still pledge. If it's held up, it says so even once the buyout has ended or the work has been sold. The mail about the outcome follows it.
- A statement's totals can run into each other or off a phone's screen, from about CHF 2,500,000. The very largest overlap in print too.
- On a phone, the first screen cuts off the deadline to vote, pledge or pay. The artwork's screen has it in full.
- If a second picture is chosen while the first is still uploading, the artwork keeps whichever finishes last.

## Reading the code
- src/model/ has the rules of an offer, as plain functions. Start with offer.stet. dues.stet has what's owed to the gallery, and debts.stet what it owes. src/state.stet has what's saved, and src/access.stet says who may see it. src/notices.stet writes the mail, and src/outbox.stet keeps it in order. The other files in src/ export what the page calls.
- site/src/ is the page, which starts in app.stet. It uses Stet's look, data_table, zoomable, uploads, dialog, drafts, combobox, menus, toasts, tooltips and relative_time. It leaves out tabs, since an offer reads best as one page, and shortcuts, since no task here is repeated often.

## Putting it online
Stet's pages are experimental.

For a hosting service, run `stet release --verify --target x86_64-linux-gnu` and then `stet deploy docker`, which adds a Dockerfile and out/backup. Ship everything in out/, and give it these settings. `stet doc DEPLOY BACKUPS` has the rest.
- HOST=0.0.0.0 serves other machines, and PORT is 8080 by default. HOSTS lists the names that people call it by, separated by commas, such as notes.example.com or a router's nas.lan or nas.fritz.box. The server refuses any other, apart from an address or a local name such as localhost.
- STET_BEHIND_PROXY=https says that a proxy in front of it handles TLS. With no proxy, as on a local network, set it to `none`. Passwords and cookies then travel unencrypted.
- DATA is the folder that it saves in, which has to be on a disk that lasts. After the first start, set DATA_THERE=1, so that it won't start empty if that disk is missing. Back it up with `out/backup --from FOLDER --to NEW_FOLDER`, and never with cp. Do that before you deploy over a release whose saved/ ends at 0008 or earlier, since that one can't read what this one saves.
- ADMIN_EMAIL and ADMIN_PASSWORD add a director. Use an address that's yours, since its mail can reset the password. If no director can sign in, a new address adds another.
- SMTP is the mail relay's HOST:PORT, and SMTP_LOGIN is user:password@HOST if it needs a login. MAIL_FROM is the sender's address, and SITE_URL is where a mail's links lead.
