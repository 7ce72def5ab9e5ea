// How the director says whose shares they mean. People choose their own names, so only an address
// tells them apart.
import test_tabs { css }
import server/scenarios
import ./account { join_as }
import ./helpers/gallery { collector, new_gallery }
import ./main { play }
import ./people { id_of }

test "shares go to the address that was typed, and not to a stranger who resembles it"
    with scenarios, test_tabs {
  play(() => {
    gallery = new_gallery()
    if each(true, false) {
      join_as("Steve", "steve")
    } else {
      join_as("Eve (eve@example.com)", "mal")
    }

    _ = collector("Eve")
    tab = gallery.screen_of(gallery.director)
    tab.click("Transfer shares")
    tab.type("From", "di@example.com (Di), with 15 shares")
    tab.type(css(".person-picker input"), "eve@example.com")
    tab.press("enter")
    tab.type("Number of shares", "15")
    tab.click("Record the transfer")
    expect gallery.holdings() == ["Ann 40", "Bo 25", "Cy 20", "Eve 15"]
  })
}

test "the director can tell which of two namesakes a transfer is from" with scenarios, test_tabs {
  play(() => {
    gallery = new_gallery()
    join_as("Ann", "junior")
    gallery.transfer(gallery.ann.id, id_of(gallery.director, "junior"), 20)
    tab = gallery.screen_of(gallery.director)
    tab.click("Transfer shares")
    expect tab.texts(css("select[name=from_id] option")).filter(it => it.contains("Ann"))
      == ["ann@example.com (Ann), with 20 shares", "junior@example.com (Ann), with 20 shares"]
  })
}
