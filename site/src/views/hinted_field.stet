import page

// A text field whose hint is read out as its description, and not as part of its name.
pub view HintedField(label: Str, hint: Str, edit text: Text, ...input) {
  var hint_id = page.uuid()

  <label>
    {label}
    <input
      aria-label={label}
      aria-describedby="hint-{@hint_id}"
      autocapitalize="off"
      autocomplete="off"
      spellcheck="false"
      value={edit @text}
      ...
    />
    <small id="hint-{@hint_id}">{hint}</small>
  </label>
}
