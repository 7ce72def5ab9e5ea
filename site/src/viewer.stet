// Whoever is looking at an offer's payments.
import ../../src/model/payment { Party }
import ./words

// `addresses` has the owners' email addresses, by id. It's empty for anyone but a director.
pub data Viewer { is_director: Bool, addresses: Map<Text, Text> }

pub fn Viewer.address_of(self, party: Party) -> Text? {
  if party is :owner(id) { @addresses.get(id) } else { none }
}

// What to call someone whose money this viewer may act on.
pub fn Viewer.full_name(self, party: Party, name: Str) -> Text {
  if @address_of(party) is some(email) { words.address_and_name(email, name) } else { name }
}
