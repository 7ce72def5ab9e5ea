// A field for choosing someone who has an account. Their address tells namesakes apart.
import text_search
import widgets/combobox
import ../../src/people { Person }

pub view PersonPicker(label: Str, name: HtmlName, people: [Person]) {
  var search = ""
  live options = people
    .filter(person => not person.is_disabled)
    .map(person => combobox.Option { value: person.id, label: "{person.name} ({person.email})" })
    .filter(option => text_search.contains(option.label, @search))

  <div class="person-picker">
    <combobox.SearchableSelect
      name={name}
      aria-label={label}
      placeholder="Search by name or email"
      options={@options}
      mode={:auto_highlight}
      no_options="Nobody matches. Invite them under People."
      on.search={@search = value}
      required
    />
  </div>
}
