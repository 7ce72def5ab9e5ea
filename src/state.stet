// What the server saves, and the rules that it follows. Rows are held in memory, and each change is
// synced to a log on disk before the reply is sent.
import server/members
import server/private_rows
import server/private_rows { Private }
import server/saved_state
import server/store
import ./model/artwork { Artwork }
import ./roles { Role }
import ./rules

// A form shows the message that follows each `where`.
pub type UserName = Text
  where not it.is_blank() and it.char_count() <= 100, "Enter a name of up to 100 characters."

pub type State {
  // By user id. Show these to others, and not email addresses.
  pub names: store.Table<Text, UserName> = store.Table(),

  // By id. A group shares each row, so its `owner` is that id too, and access.stet opens it.
  pub artworks: store.Table<Text, Private<Artwork>, store.InMemory, ArtworkIndexes> = store.Table(),
}

pub State is store.Tables

pub data ArtworkIndexes { people: store.Index<Text> }

pub ArtworkIndexes is store.Indexes<Text, Private<Artwork>> {
  fn add_keys(edit self, _id: Text, stored: Private<Artwork>) {
    for id in stored.read_for_index(@people).holdings.keys() { @people.add(id) }
  }
}

pub fn State.save_artwork(edit self, id: Str, take artwork: Artwork) {
  @artworks.put(id, Private(id, artwork))
}

pub const database = saved_state.Database<State>.new()

// Users sign in with an email address that they've shown is theirs. Their session is in a cookie.
pub const store_options: saved_state.Options = saved_state.Options {
  members: members.Options {
    token_transport: :cookie,
    names: :confirmed_emails,
    top_role: Role.director.rank(),  // so that a director who leaves can be removed by another
  },
}

pub State is saved_state.Stored {
  keeps_members = true
  keeps_jobs = true
  staff_role = Role.director.rank()

  // This runs after every change, whichever mutation, job or sign-up made it. If a rule is broken,
  // nothing is saved.
  fn rules(before: State, after: State, edit tx: saved_state.Tx) {
    State { names, artworks } = after
    is_director = tx.role >= Role.director.rank()

    only_own_name = names.all_changes(before.names, (member_id, _, _) => member_id == tx.user_id)
    tx.guard_rule("only a director can set someone else's name", only_own_name or is_director)

    only_director = is_director or artworks.all_changes(before.artworks, (_, old_row, new_row) => {
      old_row is some(was)
        and new_row is some(now)
        and rules.changes_only_stakes(opened(was), opened(now))
    })

    tx.guard_rule("only a director keeps the register and records offers", only_director)

    same_total = all_edits(before, after, (was, now) => rules.keeps_total(was, now))
    tx.guard_rule("the total number of shares never changes", same_total)

    fair_start = all_edits(before, after, (was, now) => rules.opens_fairly(was, now))
    tx.guard_rule("an offer is put to all the owners of an unsold artwork", fair_start)

    own_answers = all_edits(before, after, (was, now) => {
      rules.changes_own_answer(was, now, tx.user_id, tx.now)
    })

    tx.guard_rule("an open offer changes only by an owner's own answer, given in time", own_answers)

    right_outcome = all_edits(before, after, (was, now) => {
      closed = rules.just_closed(was, now) else return true
      rules.has_right_outcome(closed, tx.now) and rules.moves_right_shares(was, now, closed)
    })

    tx.guard_rule("an outcome follows from the votes and pledges", right_outcome)

    same_history = artworks.all_changes(before.artworks, (_, old_row, new_row) => {
      match (old_row, new_row) {
        (some(was), some(now)) => rules.keeps_history(opened(was), opened(now))
        (some(row), none) | (none, some(row)) => not opened(row).has_had_offer()
        (none, none) => true
      }
    })

    tx.guard_rule("the history of offers is never rewritten", same_history)
  }
}

// Tests each artwork that's in both States, and has changed.
fn all_edits(before: State, after: State, rule: fn(Artwork, Artwork) -> Bool) -> Bool {
  after.artworks.all_changes(before.artworks, (_, old_row, new_row) => {
    (some(was), some(now)) = (old_row, new_row) else return true
    rule(opened(was), opened(now))
  })
}

// The rules judge every group's rows. The claim in main.stet keeps anything else from calling this.
fn opened(stored: Private<Artwork>) -> read Artwork {
  stored.read(private_rows.read_as(stored.owner)) else panic("a row can be read as its owner")
}
