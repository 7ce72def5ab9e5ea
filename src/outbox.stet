// The notices that haven't gone yet. Each person has a lane of them for each artwork. A lane that
// isn't empty has one job, which sends its first notice, so that none can overtake another.
import json { Json }
import server/jobs
import server/rules
import server/saved_state { Tx }
import ./notices { Notice }
import ./state { State, database }

pub data Lane { artwork_id: Text, recipient_id: Text }

pub Lane is Json { is_saved = true }

// A lane's job is queued under this name.
fn Lane.name(self) -> Text { "{@artwork_id} {@recipient_id}" }

pub data Lanes {}

pub Lanes is jobs.Queue {
  name = "notice_lines"  // Saved jobs are under this name, so it has to stay.
  Value = Lane
}

pub fn post(edit db: State, edit tx: Tx, notice: Notice) {
  lane = Lane { artwork_id: notice.artwork_id, recipient_id: notice.recipient_id }
  db.outbox.insert((lane.artwork_id, lane.recipient_id, tx.new_id()), notice)
  if Lanes {}.count_for(tx, lane.name()) == 0 {
    Lanes {}.add(edit tx, lane.name(), lane)
  } else {
    Lanes {}.retry_now_for(edit tx, lane.name())  // The notice that failed may have been dropped.
  }
}

// A request is a notice that has a deadline. One that's being sent just now may still go.
pub fn drop_requests(edit db: State, artwork_id: Str) {
  for key in db.outbox.all().under(artwork_id).keys() {
    if db.outbox.get(key)?.deadline is not none { db.outbox.remove(key) }
  }
}

// The notice whose turn it is, and its id.
pub fn first(db: State, lane: Lane) -> (Text, Notice)? {
  for row in db.outbox.all().under((lane.artwork_id, lane.recipient_id)) {
    return (row.key().2, row.value())
  }

  none
}

// Call this as a lane's job ends, with the id of any notice that it has sent or dropped.
pub fn move_on(edit db: State, edit tx: Tx, lane: Lane, done_id: Text?) {
  if done_id is some(id) { db.outbox.remove((lane.artwork_id, lane.recipient_id, id)) }
  if first(db, lane) is not none { Lanes {}.add(edit tx, lane.name(), lane) }
}

// ## What an earlier release left

// Up to saved/0007, each notice was a job in this queue.
data OldNotices {}

OldNotices is jobs.Queue {
  name = "notices"
  Value = Notice
}

// Call this before anything new can be posted. What that release gave up on isn't sent, since later
// mail may have gone.
pub fn take_over_old_notices() {
  if database.jobs().count(OldNotices {}) + database.jobs().count_given_up(OldNotices {}) == 0 {
    return
  }

  database.change(rules.no_caller(), (db, tx) => {
    for artwork_id in db.artworks.all().keys() {
      var waiting = List<(Moment, Notice)>()
      for owner in ["{artwork_id} requests", artwork_id] {
        // allow(mass-assignment): The server itself wrote these jobs.
        while OldNotices {}.first_for(tx, owner) is some(job) {
          waiting.push((job.added_at, job.value))
          OldNotices {}.cancel(edit tx, job)
        }

        OldNotices {}.remove_for(edit tx, owner)
      }

      for (_, notice) in waiting.sorted_by(it => it.0) { post(edit db, edit tx, notice) }
    }
  })
}
