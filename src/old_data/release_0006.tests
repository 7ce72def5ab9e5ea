// The server on the data in test/old_data/0006/. The release of saved/0006, which couldn't restore
// a receipt, wrote that in a scene, so don't make it again. Eve is a second director. In "Blue
// Harbor", Bo has pledged for 40 and Di for 20, and both have been called on. Di's $10,000 was
// received on March 1, and voided on March 2.
import test_tabs { css }
import server/scenarios
import server/scenarios { kill, start }
import ../account { signed_in }
import ../helpers/refusals { expect_too_late }
import ../helpers/releases { Release, gallery_of }
import ../helpers/screens { history }

const files = embed "../../test/old_data/0006/"
const release = Release { files, days_later: 3 }

test "a receipt that an earlier release voided keeps its dates" with scenarios, test_tabs {
  release.play(() => {
    gallery = gallery_of("Blue Harbor")
    tab = gallery.screen_of(gallery.ann.client)
    expect history(tab)[1..] == ["Received $10,000 from Di", "Void since Mar 2, 2027"]
    expect tab.texts(css(".payment-history time")) == ["Mar 1, 2027", "Mar 1, 2027"]
    expect gallery.dues() == ["Bo 100000.00", "Di 50000.00"]
  })
}

test "of two directors who each restore that receipt, one is refused" with scenarios, test_tabs {
  set_time_limit(2m)
  release.play(() => {
    gallery = gallery_of("Blue Harbor")
    tabs = [gallery.director, signed_in("eve")].map(it => gallery.screen_of(it))
    for tab in tabs { tab.click("Restore $10,000 from di@example.com (Di)") }
    tabs[0].click("Restore it")
    expect_too_late(tabs[1], "Restore it")
    expect not tabs[0].screen().contains("changed")
    expect gallery.dues() == ["Bo 100000.00", "Di 40000.00"]
    kill()
    start([])
    expect gallery.dues() == ["Bo 100000.00", "Di 40000.00"]
    expect history(gallery.screen_of(gallery.ann.client))[1..]
      == ["Received $10,000 from Di", "Voided on Mar 2, 2027", "Restored on Mar 4, 2027"]
  })
}
