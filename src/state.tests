// These tests break each rule in `State.rules` on purpose. The mutations never do, so nothing else
// would notice if a rule were weakened or removed.
import ./gallery { blue_harbor }
import ./model/shares { Shares }

fn owned(ann: Shares, bo: Shares) -> Artwork {
  holdings = Map.of([("ann", ann), ("bo", bo)], ((id, count)) => (Text(id), count))
  Artwork { label: blue_harbor, added_at: Moment.epoch(), holdings }
}

// Returns the name of the rule that stops `user_id` from changing an artwork in this way, if any.
fn broken_rule(user_id: Str, was: Artwork?, now: Artwork?) -> Text? {
  var before = State {}, after = State {}
  if was is some(artwork) { before.save_artwork("1", artwork) }
  if now is some(artwork) { after.save_artwork("1", artwork) }
  judge(user_id, before, after)
}

fn judge(user_id: Str, before: State, after: State) -> Text? {
  role = if user_id == "director" { Role.director } else { Role.collector }
  var tx = saved_state.fake_tx(user_id, Moment.epoch(), role.rank())
  saved_state.run_rules(before, after, edit tx)
  tx.broken_rule.map(error => "{error.text()}")
}

test "only a director can set someone else's name" {
  var named = State {}
  named.names.put("ann", "Ann")
  expect judge(each("ann", "director"), State {}, named) is none
  expect judge("bo", State {}, named) == "only a director can set someone else's name"
}

test "only a director keeps the register" {
  rule = "only a director keeps the register"
  expect broken_rule("director", none, owned(6, 4)) is none
  expect broken_rule("ann", none, owned(6, 4)) == rule
  expect broken_rule("ann", owned(6, 4), owned(7, 3)) == rule
  expect broken_rule("ann", owned(6, 4), none) == rule
}

test "the total number of shares never changes" {
  expect broken_rule("director", owned(6, 4), owned(7, 3)) is none
  expect broken_rule("director", owned(6, 4), owned(6, each(3, 5)))
    == "the total number of shares never changes"
}
