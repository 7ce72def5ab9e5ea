// A field for choosing someone who has an account. Their address tells namesakes apart.
import text_search
import widgets/combobox
import ../../src/people { Person }

pub view PersonPicker(label: Str, name: HtmlName, people: [Person]) {
  var search = ""
  live found = find_people(people, @search)

  <div class="person-picker">
    <combobox.SearchableSelect
      name={name}
      aria-label={label}
      placeholder="Search by name or email"
      options={@found.options}
      mode={@found.mode}
      no_options="Nobody matches. Invite them under People."
      on.search={@search = value}
      required
    />
  </div>
}

// With `:auto_highlight`, Enter picks the first option.
data Found { options: List<combobox.Option>, mode: combobox.Mode }

fn find_people(people: [Person], search: Str) -> Found {
  options = people
    .filter(person => not person.is_disabled)
    .map(person => combobox.Option { value: person.id, label: "{person.name} ({person.email})" })
    .filter(option => text_search.contains(option.label, search))
  Found { options, mode: :auto_highlight }
}
