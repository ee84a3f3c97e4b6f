import fields
import widgets/toasts
import ../text/numbers { read_number }

// A field for one of the plan's numbers. Unlike a plain one, it says what range it takes when it
// turns an entry down.
pub view NumberField<T: fields.Fields + Shown + Owned + Copy>(number: T, on.enter: T, ...input) {
  <input
    inputmode="decimal"
    value={"{number}".without_trailing_zeros()}
    on.change={if read_or_warn<T>(value) is some(entered) { on.enter(entered) }}
    ...
  />
}

// The same, for a number that may be left blank.
pub view OptionalNumberField<T: fields.Fields + Shown + Owned + Copy>(
  number: T?,
  on.enter: T?,
  ...input,
) {
  fn enter(typed: Str) {
    if typed.is_blank() {
      on.enter(none)
    } else if read_or_warn<T>(typed) is some(entered) {
      on.enter(entered)
    }
  }

  <input
    inputmode="decimal"
    value={if number is some(it) { "{it}".without_trailing_zeros() } else { "" }}
    on.change={enter(value)}
    ...
  />
}

fn read_or_warn<T: fields.Fields + Owned + Copy>(typed: Str) -> T? {
  read_number<T>(typed) catch problem {
    toasts.show("“{typed}” wasn't kept. {problem.message}", kind: :warning)
    return none
  }
}
