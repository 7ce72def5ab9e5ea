// Names, addresses and searches are all drawn from these, so that they often resemble each other.
const addresses: List<Text> = ["eve@a.com", "steve@a.com", "eve@a.com.au", "eve@a.co", "ève@a.com"]
const phrases: List<Text> = addresses + ["Eve", "Eve (eve@a.com)", "EVE@A.COM", "@a", ""]

// Each seed gives one address its name, its place in the list, and perhaps a disabled account.
fn people_from(seeds: [u8; 5]) -> List<Person> {
  List.filled_by(5, i => i).sorted_by(i => seeds[i] % 7).map(i => Person {
    id: addresses[i],
    name: phrases[Int(seeds[i]) % phrases.size],
    email: addresses[i],
    role: :collector,
    is_invited: false,
    is_disabled: seeds[i] % 3 == 2,
    may_change: true,
  })
}

test "Enter picks someone just when their own address was typed" (seeds: [u8; 5]) {
  people = people_from(seeds)
  for search in phrases {
    found = find_people(people, search)
    picked = if found.mode == :auto_highlight { found.options.first()?.value } else { none }
    meant = people.first_where(it => it.email == search.lower_ascii() and not it.is_disabled)
    expect (search, picked) == (search, meant?.id)
  }
}

test "everyone who can sign in is listed, with their address ahead of their name" (seeds: [u8; 5]) {
  people = people_from(seeds)
  options = find_people(people, "").options
  expect options.map(it => it.value) == people.filter(it => not it.is_disabled).map(it => it.id)
  for option in options { expect option.label.starts_with("{option.value} ") }
}
