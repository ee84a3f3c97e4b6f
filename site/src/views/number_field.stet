import fields
import widgets/toasts
import ../text/numbers { read_number }

// A field for one of the plan's numbers. Unlike a plain one, it says what range it takes when it
// turns an entry down.
pub view NumberField<T: fields.Fields + Shown + Owned + Copy>(number: T, on.enter: T, ...input) {
  fn enter(typed: Str) {
    entered = read_number<T>(typed) catch problem {
      toasts.show("“{typed}” wasn't kept. {problem.message}", kind: :warning)
      return
    }

    on.enter(entered)
  }

  <input
    inputmode="decimal"
    value={"{number}".without_trailing_zeros()}
    on.change={enter(value)}
    ...
  />
}
