# Sell or Buy Us Out

A web app for a gallery that looks after jointly owned artworks. The director records each work's owners and enters any outside offer. The owners vote by their shares, and if more than half are for selling, the keepers may pledge to take over the sellers' shares at the offered price. Everyone sees what they'd get or pay, and how many shares are still uncovered. The director calls for payment and records what comes in, and can void a receipt or restore one. Once that's all there, they record the outcome, and each owner gets a statement of what the gallery owes them. A keeper who doesn't pay can be put in default, which reopens the buyout for the others, and if the buyer doesn't, the sale falls through. The app moves no money.

NOTES.md has the rules.

## Starting it

    ADMIN_EMAIL=you@example.com ADMIN_PASSWORD=a-long-password stet run --watch

Open http://127.0.0.1:8081 and sign in with those, as the director. Invite some collectors under People, and add an artwork. `stet run` prints the mail that it would send, with each invitation's link. It starts with no settings too, but then nobody is the director.

    stet prove              # proves the claims
    stet test --scripts     # runs the tests, which need Node 22.15 or later, Chromium and Python 3

## What's proved
For every mutation, including any that's added later. These are also checked each time that a change is saved:
- An artwork's total number of shares never changes. Shares move only by a buyout or a recorded transfer.
- The keepers' pledges never add up to more than the shares on sale.
- A sale is recorded only if more than half the shares voted for it, the keepers didn't cover them all, and their time is up or they've all passed or defaulted.
- An offer is withdrawn only while voting is open, and half the shares or fewer stand voted to sell.
- Once voting has ended with more than half for selling, the only other outcomes are a buyout that covers every share being sold, and a buyer's default. A buyout gives each keeper just what they pledged for.
- Only an owner changes their vote, and only while voting is open. Only a keeper pledges or passes, and only while more than half the shares are on sale, some are uncovered and there's still time. Nothing but a default changes anyone else's answer. Only a director changes anything else about an artwork, or its picture.
- An offer is entered with a day to vote and another to pledge, and both deadlines within a year. Its terms and the order of its owners don't change. A closed offer is never removed, or edited except to mark what it owes as paid, whole and once.
- An artwork's label doesn't change while it has an open offer, and the offer keeps that label for good once it's closed.
- No buyout moves shares, and nothing is recorded as sold, until it's been called for and paid in full.
- A call is made only for a decided sale or buyout, and its deadline is fixed, 7 to 90 days away. A receipt is recorded only while a call stands, for no more than its payer still owes. Its payer, amount and date never change.
- Only a director voids or restores a receipt, and only until the offer closes. Every void and every restoration stays with its receipt, with its date. Neither changes anyone's shares, vote or pledge, or undoes a default.
- Nobody is put in default before their deadline, or when paid up. In a buyout, a default takes the whole pledge of every keeper who owes, and they never pledge again in that offer. The others' passes are cleared, and they can't pledge less than they had. Unless every keeper has passed or defaulted, nothing is sold for seven days, or before the original deadline.
- An offer closes owing just what its receipts that aren't void come to, to the cent. Neither changes afterward, so those always equal what's been paid out plus what's still owed.
- An artwork, a transfer, an offer's entry and outcome, and each call, receipt, void, restoration, default and payout are dated by the server's clock as they're saved, and those dates never change.

For today's mutations:
- A vote, a pledge, a pass, a new artwork's owners, a transfer, an offer's terms, an outcome, a call, a receipt, a void, a restoration and a payout are saved as they were sent.
- A call, a receipt, a void, a restoration or a default is refused unless its screen had counted every earlier one in that offer.
- A director can't disable anyone who has shares in an artwork whose offer is in its vote or its buyout, and only one function can disable an account. No offer is entered, or buyout reopened, while an owner is disabled, which is also checked each time that a change is saved.
- From a screen that's up to date, an owner's vote is accepted while voting is open, a keeper's pledge whenever it fits and no default rules it out, and a decided outcome for recording once it's been paid for. That the other valid calls are accepted is only tested.

For the money:
- The owners' proceeds add up to the price, and each is less than a cent from exact. In a full buyout, the keepers' costs add up to the sellers' proceeds, and a keeper with no pledge pays nothing.
- A keeper's cost is less than a cent from their pledge's part of the sellers' proceeds. Those are rounded too, so it's less than a cent plus half a cent for each owner from the offered price. The true bound is a cent plus a *quarter* of a cent for each owner, or 13.5 cents with 50, and that's only tested.
- A keeper is charged what they were quoted, or a cent less if the quote said "up to", whatever the others pledge meanwhile. That the page gives the quote its figures and prints it rightly is only tested.
- In working out what the gallery owes, proceeds go only to someone whose shares were sold, and are less than a cent from their exact part. A refund is just what its payer paid and wasn't charged. That the offer saves this list, and that it has each owner once for each reason, is only tested, apart from its total.

For what the server sends:
- An open offer and a statement list each of the offer's owners once. The shares, vote, pledge, proceeds and cost beside a name are that owner's, within the bounds above, and the totals agree with them. Which owner gets an odd cent is only tested.
- A statement has the label that its offer kept, and all that it owes or has paid out. It and an open offer have every receipt, with its voids and restorations. The names beside those, and the lists of calls, defaults and what's left to pay, are only tested.
- An artwork's screen goes only to a director or a current owner. A statement goes only to those, and to whoever took part in that offer, who can always read it.
- A stranger who asks for an artwork's screen or statements gets the same reply as if it didn't exist. What a former owner gets from those doesn't depend on its label now, who owns it, its transfers or its open offer. This says nothing of timing, or of any other route.
- Apart from the rules and the index of owners, only two functions can look inside a saved artwork. One opens it for a director or a current owner, and the other gives someone the closed offers that they took part in.

For the page:
- No handler sends a pledge, a pass, an outcome, a void, a restoration, a default or a payout until a dialog has been confirmed. What the dialog says is only tested.

The proofs trust Stet's store and libraries, that sign-in finds the right person, and that changes are saved one at a time. They don't say that an owner can sign in, or has heard of an offer or a call, before its deadlines. They're about calls that return, and one that panics saves nothing. The rules judge each change, and not the rows that an earlier release saved. The limits on a type, such as 50 owners, or that an open offer has as many shares as its artwork, are checked at run time wherever they aren't proved.

## What's only tested
- Keepers who pledge at the same moment, a pledge that races the end of its stage, a withdrawal that races the deciding vote, an offer that's entered or reopened as an owner is disabled, two directors who record the same receipt, restoration or payout, and a receipt, void or restoration that races a default or an outcome. The gate tries about eight orders of each, and `stet test --for 1m src/answers.tests src/disabling.tests src/payments.tests src/defaults.tests src/restorations.tests` tries many more.
- Stale screens, lost replies and restarts. src/ledger.tests makes random moves on the server, and compares each with a plain ledger.
- That an earlier release's data opens, that its offers can be finished, and that they keep the labels that they showed. Those that closed before payments were tracked owe nothing. A receipt that was voided then keeps its dates, and can be restored. src/old_data.tests, src/old_payments.tests and src/old_voids.tests run the server on files that three of them wrote.
- That strangers and former owners learn nothing from the other routes, and who may see a picture.
- The order of the register, which a new offer copies, and that the page sends the person whom the director chose.
- That every transfer is mailed, and what the mail says. src/transfer_mail.tests draws transfers among outages, restarts and offers.
- The other mail, including that about payments, signing in, invitations and roles, the first screen's lists of tasks and of what's owed, an artwork's history, and how the page draws any figure or date.

test/largest.py takes 50 owners and a million shares through a buyout and its payments on the built server. That can't wait for a deadline, so src/model/debts.tests draws defaults among up to 50 owners.

## Worth knowing
- Directors are trusted with the register. One can transfer anyone's shares between offers, without their consent. That's mailed to both people, and shows in the artwork's history. One can also disable or demote another director.
- Directors are trusted to record payments truthfully. The app can't tell whether money came or went, and a director who voids a true receipt after its deadline can put its payer in default at once. Restoring the receipt gets its payer their refund, but not their pledge. One that's restored after the same money was entered again counts twice, and the excess is owed back. Each receipt, void and restoration is shown to the owners, and mailed to the keeper. A director who owns shares can record their own payments.
- An owner's account can't be disabled during a vote or a buyout. If it's stolen meanwhile, the remedy is a password reset: its owner chooses "Forgot your password?", and setting the new one signs the account out everywhere.
- A picture is kept as it was uploaded, so remove any location from a photo first.

## Reading the code
- src/model/ has the rules of an offer, as plain functions. Start with offer.stet. dues.stet has what's owed to the gallery, and debts.stet what it owes. src/state.stet has what's saved, and src/access.stet says who may see it. The other files in src/ export what the page calls.
- site/src/ is the page, which starts in app.stet. It uses Stet's look, data_table, zoomable, uploads, dialog, drafts, combobox, menus, toasts, tooltips and relative_time. It leaves out tabs, since an offer reads best as one page, and shortcuts, since no task here is repeated often.

## Putting it online
Stet's pages are experimental.

For a hosting service, run `stet release --verify --target x86_64-linux-gnu` and then `stet deploy docker`, which adds a Dockerfile and out/backup. Ship everything in out/, and give it these settings. `stet doc DEPLOY BACKUPS` has the rest.
- HOST=0.0.0.0 serves other machines, and PORT is 8080 by default. HOSTS lists the names that people call it by, separated by commas, such as notes.example.com or a router's nas.lan or nas.fritz.box. The server refuses any other, apart from an address or a local name such as localhost.
- STET_BEHIND_PROXY=https says that a proxy in front of it handles TLS. With no proxy, as on a local network, set it to `none`. Passwords and cookies then travel unencrypted.
- DATA is the folder that it saves in, which has to be on a disk that lasts. After the first start, set DATA_THERE=1, so that it won't start empty if that disk is missing. Back it up with `out/backup --from FOLDER --to NEW_FOLDER`, and never with cp. Do that before you deploy over a release whose saved/ ends at 0006 or earlier, since that one can't read what this one saves.
- ADMIN_EMAIL and ADMIN_PASSWORD add a director. Use an address that's yours, since its mail can reset the password. If no director can sign in, a new address adds another.
- SMTP is the mail relay's HOST:PORT, and SMTP_LOGIN is user:password@HOST if it needs a login. MAIL_FROM is the sender's address, and SITE_URL is where a mail's links lead.
