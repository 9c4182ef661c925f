// Choosing one of the sewer's people, who are always listed by name.
import locale
import ../../src/people { Person }

pub fn by_name(everyone: [Person]) -> List<Person> {
  var sorted: List<Person> = copy everyone
  locale.sort_by(edit sorted, person => person.name)
  sorted
}

pub view PersonSelect(label: Str, everyone: [Person], ...select) {
  <div>
    <label>
      {label}
      <select required ...>
        <option value="">"Choose someone"</option>
        for person in by_name(everyone) { <option value={person.id}>{person.name}</option> }
      </select>
    </label>
  </div>
}
