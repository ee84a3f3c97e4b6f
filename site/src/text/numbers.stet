// Numbers as people type them.
import fields

pub data Problem { message: Text }

// A comma is taken for a decimal mark, unless it could just as well mark thousands.
pub fn with_point(typed: Str) -> Text {
  text = typed.trim()
  if text.cut(',') is (whole, some(rest)) and rest.size == 3 and whole != "0" {
    fail Problem { message: "“{text}” could be read two ways. Write it without the comma." }
  }

  text.replace(",", ".")
}

// Refuses a number such as "16.000", whose point could just as well mark thousands.
pub fn refuse_thousands_point(typed: Str) {
  text = typed.trim()
  if text.cut('.') is (whole, some(rest))
      and 1 <= whole.size <= 3
      and whole != "0"
      and rest.size == 3 {
    fail Problem {
      message: "“{text}” could be read two ways. Write it without the point, or to two places.",
    }
  }
}

data Entry<T> { number: T }
Entry<T: fields.Fields> is fields.Fields

// A number that's out of range fails with the message on its type.
pub fn read_number<T: fields.Fields + Owned + Copy>(typed: Str) -> T {
  var texts = Map<Text, Text>()
  texts["number"] = with_point(typed)
  if fields.read<Entry<T>>(texts) is some(entry) { return entry.number }

  field = fields.inspect<Entry<T>>(texts).last() else panic("an entry has a field")
  fail Problem {
    message: match field.problem {
      some(problem) if problem is :breaks(_) => "{problem}"
      else => if field.kind is :int {
        "Enter a whole number."
      } else {
        "Enter a number, with at most two decimal places."
      }
    },
  }
}
