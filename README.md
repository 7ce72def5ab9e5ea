# Sell or Buy Us Out

This is a web app for a gallery that looks after artworks which are owned in shares by small groups of collectors. When someone offers to buy one, its owners vote, and those who would rather keep it get a chance to buy out the others. The gallery's **director** records the shares, the offers and the payments. The app moves no money.

## How an offer goes
1. **The vote.** The director enters the offer, and each owner votes their shares to sell or to keep. Voting ends at its deadline, or as soon as everyone has voted. Unless more than half the shares are for selling, the offer is declined.
2. **The buyout.** Every owner who didn't vote to sell is a **keeper**. A keeper may **pledge** to take over some of the sellers' shares at the offered price, or **pass** to say that they'll pledge no more. If the pledges cover every share on sale, the keepers get those shares and the work stays. If time runs out first, or every keeper passes, the pledges lapse and the whole work is sold.
3. **The payment.** The director makes a **call**, which asks the keepers or the buyer to pay by a deadline, and records a **receipt** for each amount that comes in. A mistaken receipt can be **voided**, and later **restored**. Whoever misses the deadline can be put in **default**. A keeper's default reopens the buyout for the others, and the buyer's ends the offer with no sale.
4. **The statement.** Once it's all been paid, the director records the outcome. Each owner gets a statement of what the gallery owes them, and the director marks each amount as it's paid out.

NOTES.md has the finer rules.

## Try a buyout
In this example Ann wants to sell her 60 shares, and Bo buys her out. You play all three people. Start the server in this folder, and keep its terminal in view, since it prints each mail there instead of sending it.

    ADMIN_EMAIL=director@example.com ADMIN_PASSWORD=a-long-password stet run

1. Open http://127.0.0.1:8080, and sign in as `director@example.com` with `a-long-password`.
2. Choose **People** and **Invite someone**. Enter `Ann` and `ann@example.com`, and press **Invite**. Do the same for `Bo` at `bo@example.com`.
3. The terminal now has two mails that say "You're invited". Open the link in each, enter `a-long-password`, and press **Set password**.
4. Go back to http://127.0.0.1:8080, where you're still the director, and choose **Add an artwork**. Its title is `Blue Harbor`, by `Ines Varga`. For the first owner, type `ann@example.com`, press Enter, and give her `60` shares. Give `bo@example.com` `40` in the same way, and press **Add artwork**.
5. Choose **Enter an offer**. The buyer is `The Marlow Trust`, and the price is `250,000`. Leave the deadlines as they are, and press **Put it to the owners**.
6. Sign out, and sign in as `ann@example.com`. Choose **Vote**, and then **Sell**.
7. Sign out, and sign in as `bo@example.com`. Choose **Vote** and **Keep**, and confirm with **Vote**. That was the last vote, so the buyout begins at once.
8. Press **All I can: 60**, **Pledge** and **Confirm pledge**. That covers all of Ann's shares, for $150,000.
9. Sign out, and sign in as the director. Choose **Call for payment**, which opens the artwork. There press **Call for payment** and **Make the call**.
10. Beside Bo, press **Add a receipt**. Enter `150,000`, and press **Record the receipt**.
11. Press **Record the buyout**, and **Confirm**.

The statement opens. It says "The keepers have stopped the sale", and shows that Bo now has all 100 shares and that the gallery owes Ann $150,000.

Ctrl-C stops the server. It keeps everything in the folder data/, so remove that to start the example again.

## What's proved
A proof covers every input, where a test tries only some. `stet prove` checks the proofs.

These rules are proved for every change that the server can make, including any that's added later. They're also checked each time that one is saved.

- **No shares appear or vanish.** An artwork's total never changes, and shares move only by a buyout or a recorded transfer. A buyout gives each keeper just what they pledged for.
- **Nobody answers for someone else.** Only an owner changes their vote, while voting is open. Only a keeper pledges or passes, during the buyout, and nothing but a default changes their answer for them. Any other change to an artwork or its picture takes a director.
- **The owners decide.** An offer allows at least a day to vote and another to pledge, and its terms don't change. A sale needs more than half the shares, and waits until the keepers' time is up or they've all passed or defaulted. No offer is withdrawn while it has such a majority, and once voting has ended, only a full buyout or the buyer's default stops the sale. The pledges never add up to more than the shares on sale.
- **Payment comes first.** No sale or buyout is recorded until it's been called for and paid in full. A call allows 7 to 90 days, and nobody is put in default before its deadline, or when paid up. No receipt or restoration takes a payer above the most that a call has charged them.
- **The books balance.** For a closed offer, the receipts that aren't void equal what's been paid out plus what's still owed, to the cent.
- **The record stands.** A receipt's payer, amount and date never change, and every void and restoration stays with it. A closed offer is never removed or edited, except to mark an amount as paid. Transfers, outcomes and the steps of a payment are dated by the server's clock.

These are proved of the code as it is today.

- **What's saved is what was sent,** for votes, pledges, passes, a new artwork's owners, transfers, offers, outcomes, calls and receipts. From a screen that's up to date, a vote in time is accepted, and so is a pledge that fits, unless a default rules it out. A decided outcome can be recorded once it's been paid for.
- **A screen that's behind on an open offer's payments can't change them.** It can still record the outcome, though, which closes the offer with the receipts as they then stand.
- **A director can't shut an owner out by disabling them.** Nobody is disabled during their vote or buyout, and no offer is entered, or buyout reopened, while an owner is disabled.
- **The amounts are right.** The owners' proceeds add up to the price, and each is less than a cent from exact. In a full buyout, the keepers' costs add up to the sellers' proceeds, and no keeper is charged more than their quote. When the gallery's debts are worked out, proceeds go only to those whose shares were sold, and a refund is just what its payer paid and wasn't charged.
- **The server reports an offer truly.** It lists each owner once, with their own shares, vote, pledge, proceeds and cost, and it has every receipt.
- **An artwork's screen is private.** It goes only to a director or a current owner, and a statement only to them and to whoever took part in that offer. A stranger who asks for either gets the same reply as if the artwork didn't exist, and a former owner learns nothing from them about the artwork as it is now. The request for the owners' email addresses gives none to anyone but a director.
- **The page asks first,** before it sends a pledge, a pass, an outcome, a void, a restoration, a default or a payout. Taking a pledge back, or undoing a pass, isn't confirmed.

### Where the proofs stop
- They don't say that an owner can sign in, or has heard of an offer or a call, before its deadlines.
- They go by what the director recorded. "Paid" means that there are receipts under that person's account, which aren't void.
- They take the page's word for what its screen showed.
- They trust Stet's store and libraries, that sign-in finds the right person, and that changes are saved one at a time.
- They judge each change, and not what an earlier release saved. If that didn't save a call's costs, the call is taken to have charged each owner the sellers' whole proceeds.
- They don't rule out a request that panics, though one that does saves nothing. A limit such as 50 owners is checked at run time wherever it isn't proved.
- Those about privacy don't cover how long a reply takes, or any request that isn't named above.

## What's only tested
`stet test --scripts` runs the tests, which need Node 22.15 or later, Chromium and Python 3.

- **All of the mail is only tested:** what it says, who gets it, that it goes in order after an outage, and that someone who hasn't accepted their invitation gets a fresh one with each chance to vote or pledge.
- **So is what the page shows.** That includes how it draws each figure and date, what its questions say, the figures that it quotes from, the names and addresses beside the payments, the lists of calls, defaults and what's left to pay, the first screen and an artwork's history. It also includes that the page truly reports what it showed, and whom the director chose.
- **Some details of the money are only tested:** who gets an odd cent, the limit in NOTES.md on a keeper's rounding, and that a payout marks no other amount. So is that the debts which are saved are the ones that were worked out, with nobody left out or listed twice.
- **Accounts are only tested,** from signing in to invitations and roles. So is that no other request gives away an artwork, its picture or an address.
- **Races are tested in about eight orders each,** such as two keepers who pledge at once, or two directors who record the same receipt. `stet test --for 1m src/answers.tests src/disabling.tests src/payments.tests src/defaults.tests src/restorations.tests` tries many more.
- **That other valid requests are accepted** is tested with random moves and restarts, which are compared with a plain ledger. Other tests lose a reply, or answer from a screen that's behind.
- **That old data still opens** is tested on files that five earlier releases wrote. Their offers can be finished, and their held-up mail still goes.
- **The largest artwork,** with 50 owners and a million shares, is taken through a buyout on the built server. That can't wait for a deadline, so defaults among so many owners are tested without the server.

## Worth knowing
- Directors are trusted with the shares. One can transfer anyone's between offers, without their consent. That's mailed to both people, and shows in the artwork's history. Until an artwork has had an offer, a director can remove it with its history, and nobody is mailed. One can also disable or demote another director.
- Directors are trusted to record payments truthfully, even their own, since the app can't tell whether money came or went. One who voids a true receipt after its deadline can put its payer in default at once. Restoring the receipt gets its payer their refund, but not their pledge. A part payment can also be entered twice, within what its payer was charged. Each receipt, void and restoration is shown to the owners, and mailed to the keeper.
- An owner's account can't be disabled during a vote or a buyout. If it's stolen meanwhile, the remedy is a password reset: its owner chooses "Forgot your password?", and setting the new one signs the account out everywhere.
- A picture is kept as it was uploaded, so remove any location from a photo first.

## Known limits
- An invitation lasts a week, even if the vote or the buyout lasts longer, and a mail outage uses up some of that. After it, "Get a new link" sends nothing, and People still says "Invited". The invitee has to wait for their next chance to vote or pledge, or for a director to invite their address again.
- The mail about a default says that the other keepers can still pledge. If it's held up, it says so even once the buyout has ended or the work has been sold. The mail about the outcome follows it.
- A statement's totals can run into each other or off a phone's screen, from about CHF 2,500,000. The very largest overlap in print too.
- On a phone, the first screen cuts off the deadline to vote, pledge or pay. The artwork's screen has it in full.
- If a second picture is chosen while the first is still uploading, the artwork keeps whichever finishes last.

## Reading the code
AGENTS.md has what to know before you change anything. While you work, `stet run --watch` serves the app at http://127.0.0.1:8081, and follows your edits.

- src/model/ has an artwork and its offers, as plain functions. Start with offer.stet. dues.stet has what's owed to the gallery, and debts.stet what it owes. rules.stet judges every change to an artwork.
- src/state.stet has what's saved, and src/access.stet says who may see it. src/routes.stet lists the files that export what the page calls.
- src/notices.stet writes the mail, src/outbox.stet keeps it in order, and src/notice_mail.stet sends it.
- site/src/ is the page, which starts in app.stet. It uses Stet's look, data_table, zoomable, uploads, dialog, drafts, combobox, menus, toasts, tooltips and relative_time. It leaves out tabs, since an offer reads best as one page, and shortcuts, since no task here is repeated often.

## Putting it online
Stet's pages are experimental.

For a hosting service, run `stet release --verify --target x86_64-linux-gnu` and then `stet deploy docker`, which adds a Dockerfile and out/backup. Ship everything in out/, and give it these settings. `stet doc DEPLOY BACKUPS` has the rest.
- HOST=0.0.0.0 serves other machines, and PORT is 8080 by default. HOSTS lists the names that people call it by, separated by commas, such as notes.example.com or a router's nas.lan or nas.fritz.box. The server refuses any other, apart from an address or a local name such as localhost.
- STET_BEHIND_PROXY=https says that a proxy in front of it handles TLS. With no proxy, as on a local network, set it to `none`. Passwords and cookies then travel unencrypted.
- DATA is the folder that it saves in, which has to be on a disk that lasts. After the first start, set DATA_THERE=1, so that it won't start empty if that disk is missing. Back it up with `out/backup --from FOLDER --to NEW_FOLDER`, and never with cp. Do that before you deploy over a release whose saved/ ends at 0008 or earlier, since that one can't read what this one saves.
- ADMIN_EMAIL and ADMIN_PASSWORD add a director. Use an address that's yours, since its mail can reset the password. If no director can sign in, a new address adds another.
- SMTP is the mail relay's HOST:PORT, and SMTP_LOGIN is user:password@HOST if it needs a login. MAIL_FROM is the sender's address, and SITE_URL is where a mail's links lead.
