// What the server saves, and the rules that it follows. Rows are held in memory, and each change is
// synced to a log on disk before the reply is sent.
import server/backend_uploads { SavedFile }
import server/members
import server/private_rows
import server/private_rows { Private }
import server/saved_state
import server/store
import ./model/artwork { Artwork }
import ./notices { Notice }
import ./roles { Role }
import ./model/rules

// A form shows the message that follows each `where`.
pub type UserName = Text
  where not it.is_blank() and it.char_count() <= 100, "Enter a name of up to 100 characters."

// `version` goes in the picture's address, so that a browser notices a new one.
pub data Picture { file: SavedFile, version: Text }

// The mail that tells the keepers that a buyout has begun, which is due `at` the end of voting.
pub data BuyoutAnnouncement {
  at: Moment,
  title: Text,
  pledging_ends: Moment,
  keeper_ids: List<Text>,
}

pub type State {
  // By user id. Show these to others, and not email addresses.
  pub names: store.Table<Text, UserName> = store.Table(),

  // By id. A group shares each row, so its `owner` is that id too, and access.stet opens it.
  pub artworks: store.Table<Text, Private<Artwork>, store.InMemory, ArtworkIndexes> = store.Table(),
  pub pictures: store.Table<Text, Picture> = store.Table(),  // by artwork

  // By artwork. Only notices.stet reads these.
  pub announcements: store.Table<Text, BuyoutAnnouncement, store.InMemory, AnnouncementIndexes> =
    store.Table(),

  // By artwork, reader and an id that sorts after earlier ones. Only outbox.stet uses this.
  pub outbox: store.Table<(Text, Text, Text), Notice> = store.Table(),
}

pub State is store.Tables { announcements as "buyout_calls" }

pub data ArtworkIndexes { people: store.Index<Text> }

pub ArtworkIndexes is store.Indexes<Text, Private<Artwork>> {
  fn add_keys(edit self, _id: Text, stored: Private<Artwork>) {
    claim every id, _ in opened(stored).holdings { @people.has(id) }

    ids = stored.read_for_index(@people).people().keys()
    for i, id in ids {
      invariant every added in ids[..i] { @people.has(added) }

      @people.add(id)
    }
  }
}

pub data AnnouncementIndexes { due: store.Due }

pub AnnouncementIndexes is store.Indexes<Text, BuyoutAnnouncement> {
  fn add_keys(edit self, _id: Text, planned: BuyoutAnnouncement) { @due.add(planned.at) }
}

// What's saved under that id, whoever may see it. Only a claim can ask this.
pub spec fn State.saved_artwork(self, id: Str) -> Artwork? {
  @artworks.row(id).map(stored => opened(stored))
}

pub fn State.save_artwork(edit self, id: Str, take artwork: Artwork) {
  claim @saved_artwork(id) is some(saved) and identical(saved, old artwork)
  claim @artworks.differs_only_at(old @artworks, id)

  @artworks.put(id, Private(id, artwork))
}

pub const database = saved_state.Database<State>.new()

// Users sign in with an email address that they've shown is theirs. Their session is in a cookie.
pub const store_options: saved_state.Options = saved_state.Options {
  members: members.Options {
    token_transport: :cookie,
    names: :confirmed_emails,
    top_role: Role.director.rank(),  // so that a director who leaves can be removed by another
  },
}

pub State is saved_state.Stored {
  keeps_members = true
  keeps_jobs = true
  keeps_files = true
  staff_role = Role.director.rank()

  // This runs after every change, whichever mutation, job or sign-up made it. If a rule is broken,
  // nothing is saved.
  fn rules(before: State, after: State, edit tx: saved_state.Tx) {
    State { names, artworks, pictures, announcements: _, outbox: _ } = after
    is_director = tx.role >= Role.director.rank()

    // `keeps_rule` checks a rule at each save, and its `proved require` has every mutation prove
    // it too. These three are simple enough to prove just as they're written.
    only_own_name = names.all_changes(before.names, (member_id, _, _) => member_id == tx.user_id)
    kept_own_name =
      tx.keeps_rule("only a director can set someone else's name", only_own_name or is_director)
    proved require kept_own_name

    same_pictures = pictures.all_changes(before.pictures, (_, _, _) => false)
    kept_pictures = tx.keeps_rule("only a director changes a picture", same_pictures or is_director)
    proved require kept_pictures

    is_new_or_unused = artworks.all_changes(before.artworks, (_, old_row, new_row) => {
      match (old_row, new_row) {
        (some(row), none) | (none, some(row)) => rules.has_no_offers(opened(row))
        else => true
      }
    })

    kept_offers =
      tx.keeps_rule("an artwork is added or removed only with no offers", is_new_or_unused)
    proved require kept_offers

    // The rest use `guard_rule`, which only checks. All but the very last are proved together
    // here, through what an artwork's methods claim, so that no mutation's proof has to go through
    // them one by one. The `if` leaves out the tests that break a rule on purpose.
    if not tx.skips_proof {
      proved require every id: Text {
        match (before.artworks.row(id), artworks.row(id)) {
          (some(was), some(now)) => identical(was, now)
            or (rules.all_hold(opened(was), opened(now), tx.user_id, tx.now)
              and (is_director or rules.is_open_to_owners(opened(was), opened(now))))
          (none, some(new)) => is_director and rules.starts_afresh(opened(new), tx.now)
          (some(_), none) => is_director
          (none, none) => true
        }
      }
    }

    only_stakes = artworks.all_changes(before.artworks, (_, old_row, new_row) => {
      (some(was), some(now)) = (old_row, new_row) else return false
      rules.changes_only_stakes(opened(was), opened(now))
    })

    tx.guard_rule(
      "only a director keeps the register and records offers",
      is_director or only_stakes,
    )

    is_fresh = artworks.all_changes(before.artworks, (_, old_row, new_row) => {
      (none, some(new)) = (old_row, new_row) else return true
      rules.starts_afresh(opened(new), tx.now)
    })

    tx.guard_rule("a new artwork has joint owners, and no past", is_fresh)
    guard_edits(before, after, edit tx)
  }
}

// These are the rules of `rules.all_hold`, in its order. Add a new one to both.
fn guard_edits(before: State, after: State, edit tx: saved_state.Tx) {
  (user_id, at) = (copy tx.user_id, tx.now)

  // Holdings
  tx.guard_rule(
    "the total number of shares never changes",
    all_edits(before, after, rules.keeps_total),
  )
  tx.guard_rule(
    "between offers, shares move only by a recorded transfer",
    all_edits(before, after, rules.records_transfer),
  )

  // Answers
  tx.guard_rule(
    "an offer is put to all the owners of an unsold artwork",
    all_edits(before, after, rules.opens_fairly),
  )
  tx.guard_rule(
    "an offer allows a day to vote and another to pledge, and ends within a year",
    all_edits(before, after, (was, now) => rules.allows_time(was, now, at)),
  )
  tx.guard_rule(
    "the keepers never pledge for more shares than are on sale",
    all_edits(before, after, (_, now) => rules.pledges_fit(now)),
  )
  tx.guard_rule(
    "an open offer changes only by an owner's own answer, given in time",
    all_edits(before, after, (was, now) => rules.changes_own_answer(was, now, user_id, at)),
  )

  // Payments
  tx.guard_rule(
    "payments change only by a call, a receipt, a void or a restoration that's in order",
    all_edits(before, after, (was, now) => rules.records_payment(was, now, at)),
  )
  tx.guard_rule(
    "nobody's receipts go above the most that a call has charged them",
    all_edits(before, after, rules.stays_within_charges),
  )
  tx.guard_rule(
    "a default is of just those keepers who haven't paid by their deadline",
    all_edits(before, after, (was, now) => rules.defaults_rightly(was, now, at)),
  )

  // History
  tx.guard_rule(
    "the history of offers is never rewritten",
    all_edits(before, after, (was, now) => rules.keeps_history(was, now, at)),
  )
  tx.guard_rule(
    "an artwork's history has the true times",
    all_edits(before, after, (was, now) => rules.has_true_times(was, now, at)),
  )
  tx.guard_rule(
    "an offer's owners stay in their order",
    all_edits(before, after, rules.keeps_order),
  )
  tx.guard_rule(
    "an offer keeps the label that it was entered with",
    all_edits(before, after, rules.keeps_label),
  )

  // Outcomes
  tx.guard_rule(
    "an outcome follows from the votes and pledges",
    all_edits(before, after, (was, now) => rules.closes_rightly(was, now, at)),
  )
  tx.guard_rule(
    "a sale or a buyout is recorded only once it's paid in full",
    all_edits(before, after, rules.closes_paid),
  )
  tx.guard_rule(
    "an offer closes owing just what it has received",
    all_edits(before, after, rules.balances),
  )

  // This is the only one that `rules.all_hold` doesn't have, since that sees no accounts. So
  // `offers.enter` and `payments.declare_default` each claim it.
  tx.guard_rule(
    "no offer is entered, or buyout reopened, while an owner is disabled",
    all_edits(before, after, (was, now) => {
      rules.newly_asked(was, now).all(id => tx.members.get(id)?.disabled != true)
    }),
  )
}

// Tests each artwork that's in both States, and has changed.
fn all_edits(before: State, after: State, rule: fn(Artwork, Artwork) -> Bool) -> Bool {
  after.artworks.all_changes(before.artworks, (_, old_row, new_row) => {
    (some(was), some(now)) = (old_row, new_row) else return true
    rule(opened(was), opened(now))
  })
}

// The rules judge every group's rows. The claim in main.stet keeps anything else from calling this.
fn opened(stored: Private<Artwork>) -> read Artwork {
  stored.read(private_rows.read_as(stored.owner)) else panic("a row can be read as its owner")
}
