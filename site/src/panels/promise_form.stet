// The form on which either ending's times are typed and promised.
import ../rules/verdict { Minutes }

pub view PromiseForm(label: Str, is_enabled: Bool, children: view(), on.promise) {
  <form on.submit={on.promise()}>
    children()
    <button class="primary" disabled={not is_enabled}>{label}</button>
  </form>
}

// `minutes` is none while the box is empty or mistyped.
pub view MinutesBox(label: Str, edit minutes: Minutes?, on.type: Minutes?) {
  <label>
    {label}
    <input
      inputmode="numeric"
      autocomplete="off"
      value={edit @minutes}
      on.input={on.type(@minutes)}
    />
  </label>
}
