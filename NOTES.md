# Notes

## Open questions
None.

## Rules that must always hold
Shares
- The total number of shares in an artwork never changes.
- Shares move only by a buyout, or by a transfer that the director records while no offer is open.

Offers
- A sale needs more than half of all the shares. Exactly half isn't enough.
- No offer is withdrawn while more than half the shares stand voted to sell.
- Once the owners have voted to sell, the sale is stopped only if the keepers cover every share
  that's being sold, or the buyer defaults. Only a default undoes a decision.
- Nothing is sold while a keeper still has time to pledge, unless every keeper has passed or defaulted.
- The keepers never pledge for more shares than are being sold, even if they pledge at once.
- Only an owner casts their vote, and only while voting is open. Only a keeper makes their pledge,
  and only during the buyout. The director can do neither for them.
- A keeper who defaults loses their whole pledge, keeps their own shares, and never pledges again in
  that offer. The other keepers never pledge less than they had at that default.
- No director can lock an owner out of a vote or a buyout. Nobody is disabled while they have shares
  in an artwork whose offer is in either, and no offer is entered, nor a buyout reopened, while an
  owner is disabled.
- An owner who hasn't accepted is sent a fresh invitation whenever they get a chance to vote or pledge.
- The terms of an offer don't change once it's been entered.
- A statement always names the work as it was when the offer was entered. An offer that was saved
  before offers kept their labels has the one that it showed then, for good.
- An offer allows at least a day for voting and another for pledging, and the deadlines that are
  entered with it are within a year. A call or a reopened buyout may run past that.
- An outcome that's been recorded is never changed, and a sold artwork gets no more offers.
- An artwork, a transfer, an offer's entry and outcome, and every call, receipt, void, restoration,
  default and payout are dated when they're saved, for good.

Money
- The owners' proceeds from a sale add up to the price, to the cent.
- A seller gets the same from a buyout as from the sale, and the keepers pay just what the sellers
  get. A keeper who pledged nothing pays nothing.
- A keeper's cost differs from their shares' value at the offered price by less than a cent, plus a
  quarter of a cent for each owner of the artwork.
- A keeper is never charged more than they confirmed.
- The figures beside an owner's name are that owner's.

Payments
- No buyout moves shares, and nothing is recorded as sold, until it's been called for and paid in full.
- A call allows 7 to 90 days, and its deadline never changes.
- A receipt is recorded only while a call stands, and for no more than its payer still owes. Its
  payer, amount and date never change, and it's never removed. It can be voided or restored only until
  the offer closes.
- No receipt or restoration takes a payer above the most that a call in that offer has charged them.
- Only a director restores a receipt.
- Every void and every restoration stays in the offer's history, with its date.
- A restoration changes nobody's shares, vote or pledge, and undoes no default.
- Nobody is put in default before their deadline, or when paid up.
- For every closed offer, the receipts that aren't void equal what's been paid out plus what the
  gallery still owes, to the cent. One that was closed before payments were tracked has none of these.
- What the gallery owes is fixed when the offer closes. Each amount is paid out whole, once and for good.

Who may see and do what
- **The director** sees every artwork. Only a director adds or edits one, records a transfer, enters
  or withdraws an offer, records its outcome or a step of its payment, or sees people's email addresses.
- **An owner** sees the artworks that they have shares in, with their owners, votes, pledges,
  payments and history.
- **A former owner** sees only the statements of the closed offers that they took part in, with their
  payments.
- **Anyone else** can't tell that an artwork exists.

## Other rules
- Voting ends at its deadline, or as soon as everyone has voted. Until then a vote can be changed.
- The director may withdraw an offer while voting is open and half the shares or fewer stand voted to
  sell. So a mistyped price that has won a majority is undone by owners changing their votes.
- An offer is binding once voting has ended. If its buyer defaults, it closes as "fell through".
- An owner who doesn't vote is a keeper. Their shares don't count toward a sale, and they may pledge.
- A fresh invitation goes to an invitee who's enabled again, and to an owner who hasn't accepted when an
  offer is entered and when a buyout begins or reopens. It lasts a week, replaces their earlier link, and
  keeps their name and role.
- Deadlines don't wait for an invitation that hasn't been accepted, or for an outage.
- Pledges are first come, first served. The page suggests a part in proportion to each keeper's
  holding, and doesn't enforce it.
- A pledge can be changed or taken back until the last share is covered. Then all pledges are final,
  unless a default reopens the buyout.
- A keeper may pass, which says that they'll pledge no more, and may undo that while the buyout lasts.
- If the buyout falls short, the pledges lapse, and everyone's shares are sold.
- The director doesn't choose an outcome. They record the one that the votes and pledges decided.
- Nothing makes a director call for payment or declare a default. Until they do, the offer stays open,
  and a late payment can still be recorded.
- A default in a buyout takes in every keeper who owes anything, even one cent. One who pledged nothing
  owes nothing.
- Money from someone who owes nothing on a call, such as a defaulter's late payment, isn't recorded. It's
  returned outside the app.
- A buyout reopens for seven days or until its original deadline, whichever is later, and does so at
  each default. A keeper who raises their pledge may lower it again, down to what it was at the default.
- A keeper's receipts count toward every later call on them, but never toward the buyer's price.
- A receipt from an earlier call can be voided too. Its payer then owes that much more on any call that
  stands, by the same deadline. Voiding needs confirming.
- A void receipt can be restored, and then counts again. That needs confirming. No call has to stand,
  and its payer may have defaulted or owe nothing. A receipt can be voided and restored any number of times.
- What a call charges someone is their whole cost on it, or the buyer's price. For a call whose default
  was saved without its costs, that's taken to be the sellers' whole proceeds. A restoration that would
  take its payer's receipts, without the void ones, above the most of those is refused with that figure.
  A saved offer that's already over keeps its receipts, and can close with the excess as a refund.
- The question before a restoration names each other receipt of that amount from that payer that counts,
  with its date. The director can go ahead anyway.
- Whoever sees the payments sees each receipt's voids and restorations under it, in order, with their dates.
- A call or a restoration that's sent from a screen that doesn't show the latest payments is refused, like
  a receipt or a void. Each of those makes other screens out of date.
- A refund isn't owed until the offer closes, even to a keeper who has defaulted. It's never set against
  anything that they owe elsewhere.
- The first screen shows a keeper what's left to pay only once it's been called for.
- A deadline is shown to the minute, with its year and time zone. That's the reader's zone on a screen,
  and UTC in mail.
- A director may own shares, and then votes like any other owner.
- Each owner's proceeds are rounded to a cent, whatever the votes. With 50 owners, that can put a
  keeper's cost about 13 cents over or under the offered price.
- Cents that don't divide evenly go to those who lost most by rounding, and in a tie to whoever
  is earlier in the register, where a new owner goes last. So a keeper's cost can move by a cent
  while others are still pledging, and they're then asked to confirm "up to" the higher figure.
- A label can't be edited from an offer's entry until its outcome is recorded. Afterward, even once the
  work is sold, a correction shows on the artwork and in later offers only. So someone who was bought
  out never sees it, and the owners at a sale see it on the artwork and its card, and not in a statement.
- An artwork has 2 to 50 owners when it's added, and up to 1,000,000 shares. Once one person owns
  it all, they can still be sent an offer.
- Owners are mailed when an offer is entered and when it's closed, and keepers when a buyout begins.
- Mail about an offer or a payment that's been held up goes however late, also after a restart, unless
  the relay refuses it for good. But a request to vote, pledge or pay is dropped at its deadline, or once
  there's been a later call or default, or the offer has closed. What an earlier release gave up on stays lost.
- Each person gets the mail about an artwork's offers and their payments in the order of the steps. Mail
  that's dropped holds up nothing, and nobody's mail holds up another's. Invitations and transfers are
  outside this order.
- An invitation's mail is given up after three days. Its reader then gets a fresh one as soon as any mail
  about an offer has reached them.
- Mail about payments has no amounts, and goes even to someone who is disabled, since they can still be
  put in default. It goes to keepers who owe on a call, to a keeper whose receipt is recorded, voided or
  restored, to all owners at a default, and to an owner who's paid out. The buyer is never mailed.
- A transfer needs no consent. It's mailed to its giver and its receiver, even if they're disabled,
  with the title, both names, the shares moved, the time, and how many the reader held just afterward.
  The mail shows nobody else's address, and links to the artwork only for someone left with shares.
- A transfer's mail that's been held up still goes, however late, and as it was written at the time.
  That's so even if the artwork has been removed, or its reader's invitation withdrawn. One that the
  relay refuses is tried again until it goes.
- Anyone may create an account, and sees nothing until a director gives them shares. An invitation
  can't be withdrawn from someone who has shares, or who took part in an offer.
- A refusal to disable someone names each artwork that's in the way, and a refusal to enter an offer
  or reopen a buyout names each disabled owner. An offer that's decided is no longer in the way, even if
  it isn't paid for.
- An owner whom an earlier release let be disabled during an offer stays so until a director enables
  them, and that offer goes on meanwhile.
- The director chooses people by their email addresses, since anyone can take any name. Enter picks
  someone unasked only if their whole address was typed.
- A director sees an owner's address with their name in the payers' rows, the receipt form, the receipts,
  the amounts owed, and the questions before a void, a restoration, a default and a payout. It's never
  cut short, even on a phone. A statement that a director prints has those addresses too.
- A half-entered artwork stays on the director's device until it's added, canceled or discarded.
- A picture is kept as it was uploaded, so its owners get any location that's in it.
- An artwork that was added by mistake can be removed, until it has had an offer.
