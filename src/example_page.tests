// The example in README.md, step by step. Change the two together.
import test_tabs { BrowserTab, css, open_tab }
import server/scenarios
import server/scenarios { checkpoint }
import ./account { mailed_code, sign_in_by_form }
import ./helpers/screens { rows }
import ./main { play }

fn become(tab: BrowserTab, name: Str) {
  tab.click("Sign out")
  sign_in_by_form(tab, name, "a-password")
}

fn invite_ann_and_bo(tab: BrowserTab) {
  since = checkpoint()
  tab.click("People")
  for name in ["Ann", "Bo"] {
    tab.click("Invite someone")
    tab.type("Their name", name)
    tab.type("Their email", "{name.lower_ascii()}@example.com")
    tab.click("Invite")
  }

  for name in ["Ann", "Bo"] {
    tab.visit("/reset#{mailed_code(name, since)}")
    tab.type("Password", "a-password")
    tab.click("Set password")
  }
}

fn add_artwork_and_offer(tab: BrowserTab) {
  tab.visit("/")
  tab.click("Add an artwork")
  tab.type("Title", "Blue Harbor")
  tab.type("Artist", "Ines Varga")
  for i, (email, shares) in [("ann@example.com", "60"), ("bo@example.com", "40")] {
    tab.type("Owner {i + 1}", email)
    tab.press("enter")
    tab.type("Shares of owner {i + 1}", shares)
  }

  for button in ["Add artwork", "Enter an offer"] { tab.click(button) }
  tab.type("Buyer", "The Marlow Trust")
  tab.type("Price for the whole work", "250,000")
  tab.click("Put it to the owners")
}

test "a newcomer gets from an empty server to a buyout's statement, with no waiting"
    with scenarios, test_tabs {
  set_time_limit(2m)
  play(() => {
    tab = open_tab("/")
    sign_in_by_form(tab, "director", "a-password")
    invite_ann_and_bo(tab)
    add_artwork_and_offer(tab)

    become(tab, "ann")
    tab.click("Vote")
    tab.click(css(".choice.sell"))

    become(tab, "bo")
    tab.click("Vote")
    tab.click(css(".choice.keep"))
    tab.click(css("dialog button", text: "Vote"))
    for button in ["All I can: 60", "Pledge", "Confirm pledge"] { tab.click(button) }

    become(tab, "director")
    for button in ["Call for payment", "Call for payment", "Make the call"] { tab.click(button) }
    tab.click("Add a receipt from bo@example.com (Bo)")
    tab.type("Amount received", "150,000")
    for button in ["Record the receipt", "Record the buyout", "Confirm"] { tab.click(button) }

    expect tab.is_visible("The keepers have stopped the sale")
    expect rows(tab, ".stakes")[1] == "Bo | Keep | 40 | 60 | 100 | Pays $150,000.00"
    expect rows(tab, ".debts") == ["Ann ann@example.com | Proceeds | $150,000.00 | Mark as paid"]
  })
}
