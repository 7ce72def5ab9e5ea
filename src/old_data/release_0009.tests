// The server on the data in test/old_data/0009/. The release of saved/0009 wrote that in a scene,
// so don't make it again. The relay was down for all of these steps, so none of their mail has
// gone.
// - "Red Barn" had an offer, which was withdrawn.
// - In "Two Pears", Di gave her shares to Bo. An offer was then entered, and only Ann and Cy have
//   voted, to sell. So a buyout begins on March 8.
// - In "Blue Harbor", Bo and Di were called on for their pledges, and Di paid $10,000.
// - Di was then disabled.
import server/scenarios
import server/scenarios { checkpoint, day, move_clock, set_peer, wait }
import ../helpers/inbox { mail_to, mailed }
import ../helpers/releases { Release }

const files = embed "../../test/old_data/0009/"
const release = Release { files, days_later: 2, is_relay_down: true }

test "the mail that an earlier release had held up goes, apart from an outcome for someone disabled"
    with scenarios {
  release.play(() => {
    since = checkpoint()
    set_peer("smtp", :ok)
    wait(20m)
    expect mail_to("bo", since).map(it => it.subject).sorted() == [
      "Shares in Two Pears have been transferred",
      "The offer for Red Barn has been withdrawn",
      "There's an offer for Two Pears",
      "Your payment for Blue Harbor is due",
    ]
    expect mail_to("di", since).map(it => it.subject).sorted() == [
      "Shares in Two Pears have been transferred",
      "Your payment for Blue Harbor has been received",
      "Your payment for Blue Harbor is due",
    ]
  })
}

test "a keeper is told of a buyout whose votes an earlier release saved" with scenarios {
  release.play(() => {
    set_peer("smtp", :ok)
    wait(20m)
    since = checkpoint()
    move_clock(day * 6)
    expect mailed(since) == ["bo: Your chance to keep Two Pears"]
  })
}
