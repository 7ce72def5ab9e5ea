# Notes

## Open questions
None.

## Rules that must always hold
Shares
- The total number of shares in an artwork never changes. They move only by a buyout, or by a
  transfer that a director records while no offer is open.

Offers
- A sale needs more than half of all the shares. Exactly half isn't enough.
- An offer is withdrawn only while voting is open, and half the shares or fewer stand voted to sell.
- Once the owners have voted to sell, the sale is stopped only if the keepers cover every share
  that's being sold, or the buyer defaults. Only a default undoes a decision, and the director never
  chooses an outcome.
- Nothing is sold while a keeper still has time to pledge, unless every keeper has passed or defaulted.
- The keepers never pledge for more shares than are being sold, even if they pledge at once.
- Only an owner casts their vote, and only while voting is open. Only a keeper makes their pledge,
  and only during the buyout. The director can do neither for them.
- A keeper who defaults loses their whole pledge, keeps their own shares, and never pledges again in
  that offer. The other keepers never pledge less than they had at that default.
- No director can lock an owner out of a vote or a buyout. Nobody is disabled while they have shares
  in an artwork whose offer is in either, and no offer is entered, nor a buyout reopened, while an
  owner is disabled. An owner who hasn't accepted is sent a fresh invitation whenever they get a
  chance to vote or pledge.
- An offer allows at least a day for voting and another for pledging, and is entered with both
  deadlines within a year. Its terms never change, and its statement always names the work as it was
  when the offer was entered.
- An outcome that's been recorded is never changed, and a sold artwork gets no more offers.
- An artwork, a transfer, an offer's entry and outcome, and every call, receipt, void, restoration,
  default and payout are dated when they're saved, for good.

Money
- The owners' proceeds from a sale add up to the price, to the cent.
- A seller gets the same from a buyout as from the sale, and the keepers pay just what the sellers
  get. A keeper who pledged nothing pays nothing.
- A keeper is never charged more than they confirmed. Their cost differs from their shares' value at
  the offered price by less than a cent, plus a quarter of a cent for each owner of the artwork.
- The figures beside an owner's name are that owner's.

Payments
- No buyout moves shares, and nothing is recorded as sold, until it's been called for and paid in full.
- A call allows 7 to 90 days, and its deadline never changes. Nobody is put in default before that,
  or when paid up.
- A receipt is recorded only while a call stands, and for no more than its payer still owes. Its
  payer, amount and date never change, and it's never removed.
- A receipt is voided or restored only until the offer closes. Each of those stays in the offer's
  history, and neither changes anyone's shares, vote or pledge, or undoes a default.
- No receipt or restoration takes a payer's receipts, without the void ones, above the most that a
  call in that offer has charged them. A call charges a keeper their whole cost, or the buyer the price.
- What the gallery owes is fixed when the offer closes, and each amount is paid out whole, once and
  for good. The receipts that aren't void then always equal what's been paid out plus what's still
  owed, to the cent.

Who may see and do what
- **A director** sees every artwork. Only a director adds or edits one, records a transfer, enters
  or withdraws an offer, records its outcome or any step of its payment, or sees people's email addresses.
- **An owner** sees the artworks that they have shares in, with their owners, votes, pledges,
  payments and history.
- **A former owner** sees only the statements of the closed offers that they took part in, with their
  payments.
- **Anyone else** can't tell that an artwork exists.

## Other rules
People
- Anyone may create an account, and sees nothing until a director gives them shares. A director may
  own shares, and then votes like any other owner.
- An invitation can't be withdrawn from someone who has shares, or who took part in an offer.
- A fresh invitation also goes to an invitee who's enabled again. Each replaces their earlier link,
  and keeps their name and role.
- An owner can be disabled as soon as the offer is decided, even if it isn't paid for. A refusal to
  disable someone names each artwork that's in the way, and a refusal to enter an offer or reopen a
  buyout names each disabled owner.
- Anyone can take any name, so a director goes by email addresses. When they choose a person, Enter
  picks one unasked only if the whole address was typed. They see an owner's address, never cut short,
  in the payers' rows, the receipt form, the receipts, the amounts owed, and the questions before a
  void, a restoration, a default and a payout. A statement that they print has those addresses too.

Artworks
- An artwork has 2 to 50 owners when it's added, and up to 1,000,000 shares. Once one person owns
  it all, they can still be sent an offer.
- A half-entered artwork stays on the director's device until it's added, canceled or discarded.
- A label can't be edited while an offer is open. A later correction, even once the work is sold,
  shows on the artwork and in later offers only. So someone who was bought out never sees it.

Votes and pledges
- A vote can be changed until voting ends.
- Pledges are first come, first served. The page suggests a part in proportion to each keeper's
  holding, and doesn't enforce it.
- A pledge can be changed or taken back, and a pass undone, while the buyout lasts. Covering the last
  share ends it.
- Each default reopens a buyout for seven days or until its original deadline, whichever is later. It
  clears the other keepers' passes.
- A deadline doesn't wait for an invitee or an outage. It's shown to the minute, with its year and time
  zone. That's the reader's zone on a screen, and UTC in mail.
- Cents that don't divide evenly go to those who lost most by rounding, and in a tie to whoever is
  earlier in the register, where a new owner goes last. So a keeper's cost can move by a cent while
  others are still pledging, and they're then asked to confirm "up to" the higher figure.

Payments
- Nothing makes a director call for payment or declare a default, and a late payment can be recorded
  until they declare one. The first screen shows a keeper what's left to pay only once it's been called for.
- A default in a buyout takes in every keeper who owes anything, even one cent.
- A keeper's receipts count toward every later call on them, but never toward the buyer's price. Money
  from someone who owes nothing, such as a defaulter's late payment, is returned outside the app.
- Any of an offer's receipts can be voided and restored any number of times, even if no call stands, or
  its payer has defaulted or owes nothing. What they owe on a call that stands follows, by the same
  deadline. Whoever sees the receipt sees each void and restoration under it, in order, with its date.
- The question before a restoration names each other receipt of that amount from that payer that
  counts, with its date. A restoration that's over the payer's limit is refused with that figure.
- Whatever someone paid that the outcome doesn't charge them is refunded. That isn't owed until the
  offer closes, even to a keeper who has defaulted, and is never set against anything owed elsewhere.

Mail
- Owners are mailed when an offer is entered and when it's closed, and keepers when a buyout begins.
  That mail doesn't go to someone who is disabled, unless it's about the buyer's default.
- Mail about payments has no amounts, and goes even to someone who is disabled, since they can still be
  put in default. It goes to keepers who owe on a call, to a keeper whose receipt is recorded, voided or
  restored, to all owners at a default, and to an owner who's paid out. The buyer is never mailed.
- Each person gets the mail about an artwork's offers and payments in the order of the steps, however
  late, unless the relay refuses it for good. But a request to vote, pledge or pay is dropped at its
  deadline, or once there's been a later call or default, or the offer has closed. Mail that's dropped
  holds up nothing, and nobody's mail holds up another's.
- An invitation's mail is given up after three days. Its reader then gets a fresh one as soon as any mail
  about an offer has reached them.
- A transfer's mail has the title, both names, the shares moved, the time, and how many its reader held
  just afterward. It shows nobody else's address, and links to the artwork only for someone left with
  shares. It goes however late, as it was written at the time, even if the relay first refuses it, its
  reader is disabled or no longer invited, or the artwork has been removed.

What earlier releases saved
- An offer that was saved before offers kept their labels has the one that it showed then, for good.
- An offer that closed before payments were tracked has no receipts, and owes nothing.
- A payer whose receipts are already above what they were charged keeps them, and is refunded the
  excess when the offer closes.
