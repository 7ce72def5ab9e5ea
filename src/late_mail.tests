// The mail about an offer and its payments, when the relay holds it up.
import server/scenarios
import server/scenarios {
  Behavior, checkpoint, day, kill, move_clock, set_peer, set_peer_behavior, start, wait,
}
import ./gallery { covered_gallery }
import ./main { play }
import ./notices { mailed }

// The server goes on trying, at the start and at the end.
pub fn let_pass(time: Duration) {
  wait(1m)
  move_clock(time)
  wait(1m)
}

// 450 asks for another try, and 550 is for good. Everyone else's mail goes.
fn refuse(name: Str, status: Int) {
  behavior = Behavior { response: :status(status), path: "{name}@example.com" }
  set_peer_behavior("smtp", behavior, optional: true)
}

test "a request to pay outlasts an outage and a restart, until its deadline" with scenarios {
  play(() => {
    gallery = covered_gallery()
    wait(10s)
    set_peer("smtp", :down)
    gallery.call()
    wait(10s)
    kill()
    start([])
    days = each(5, 15)
    let_pass(day * days)

    since = checkpoint()
    set_peer("smtp", :ok, optional: true)
    wait(1h, jumps: 10)
    asked = ["bo", "di"].map(it => "{it}: Your payment for Blue Harbor is due")
    expect mailed(since) == if days == 5 { asked } else { [] }
  })
}

test "the mail about a recorded buyout outlasts an outage of ten days" with scenarios {
  play(() => {
    gallery = covered_gallery()
    gallery.collect()
    wait(10s)
    set_peer("smtp", :down)
    gallery.close(:bought_out)
    let_pass(day * 10)

    since = checkpoint()
    set_peer("smtp", :ok, optional: true)
    wait(20m)
    subject = "The keepers of Blue Harbor have bought out the sellers"
    expect mailed(since) == ["ann", "bo", "cy", "di"].map(it => "{it}: {subject}")
  })
}

test "mail that the relay refuses for good is dropped, and mail that it puts off isn't"
    with scenarios {
  play(() => {
    gallery = covered_gallery()
    wait(10s)
    status = each(550, 450)
    refuse("bo", status)
    calling = checkpoint()
    gallery.call()
    expect mailed(calling) == ["di: Your payment for Blue Harbor is due"]
    expect calling.was_logged("{status} at recipients")
    let_pass(day * 4)

    since = checkpoint()
    set_peer("smtp", :ok, optional: true)
    wait(20m)
    expect mailed(since)
      == if status == 450 { ["bo: Your payment for Blue Harbor is due"] } else { [] }
  })
}
