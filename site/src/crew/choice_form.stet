// The first step of a join or a merge, where the curator searches for the other one of the pair.
import widgets/combobox

// Each option's value is an id. `on.search` is given what's typed, for the caller to narrow them
// by.
pub view ChoiceForm(
  label: Str,
  placeholder: Str,
  options: List<combobox.Option>,
  no_options: Str,
  children: view(),
  on.search: Text,
  on.choose: Int,
  on.close,
) {
  fn choose(chosen: Int) { on.choose(chosen) }

  // allow(unchecked-edit): It saves nothing.
  <form on.submit={choose(form)}>
    children()
    <div>
      <label>
        {label}
        <combobox.SearchableSelect
          name="chosen"
          required
          autofocus
          placeholder={placeholder}
          options={options}
          no_options={no_options}
          on.search={on.search(value)}
        />
      </label>
    </div>
    <footer>
      <button type="button" on.click={on.close()}>"Cancel"</button>
      <button class="primary">"Continue"</button>
    </footer>
  </form>
}
