// A field for choosing someone who has an account. Their address tells namesakes apart.
import editing { Draft }
import text_search
import widgets/combobox
import ../../src/people { Person }
import ./words

pub view PersonPicker(label: Str, edit chosen: Draft<Text>, people: [Person]) {
  var search = ""
  live found = find_people(people, @search)

  <div class="person-picker">
    <combobox.SelectField
      value={edit @chosen}
      aria-label={label}
      placeholder="Search by name or email"
      options={@found.options}
      mode={@found.mode}
      no_options="Nobody matches. Invite them under People."
      on.search={@search = value}
      required
    />
  </div>
}

// With `:auto_highlight`, Enter picks the first option.
data Found { options: List<combobox.Option>, mode: combobox.Mode }

// Anyone may join, under any name, so only a whole address is sure to be the person who was meant.
fn find_people(people: [Person], search: Str) -> Found {
  enabled = people.filter(person => not person.is_disabled)
  if enabled.first_where(it => it.email.equals_no_case_ascii(search.trim())) is some(meant) {
    return Found { options: [option_for(meant)], mode: :auto_highlight }
  }

  options = enabled.map(option_for).filter(option => text_search.contains(option.label, search))
  Found { options, mode: :suggest }
}

fn option_for(person: Person) -> combobox.Option {
  combobox.Option { value: person.id, label: words.address_and_name(person.email, person.name) }
}
