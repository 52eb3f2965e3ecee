// A labeled field for a whole number from 0 to `most`, which passes on only a valid one.
pub view NumberField(label: Str, number: Int, most: Int, hint: Str = "", on.change: Int) {
  var rejected: Text? = none

  // A new value, as from Undo, takes the place of a mistake.
  task forget_mistake {
    restart on number
    @rejected = none
  }

  fn accept(typed: Str) {
    if typed.trim().to_int() is some(read) and 0 <= read <= most {
      @rejected = none
      on.change(read)
    } else {
      @rejected = Text(typed)
    }
  }

  <label class="number-field">
    {label}
    <input
      inputmode="numeric"
      aria-label={label}
      aria-invalid={@rejected is not none}
      value={@rejected else "{number}"}
      on.change={accept(value)}
    />
    if @rejected is not none {
      <small class="danger" role="alert">
        "Use a whole number from 0 to {most}. It's still {number}."
      </small>
    } else if not hint.is_empty() {
      <small>{hint}</small>
    }
  </label>
}
