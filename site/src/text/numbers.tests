import ../rules/plan { Usable }
import ../rules/units { Stock }

test "a number is read with either decimal mark, or refused with the reason" {
  expect read_number<Stock>(each(" 12.5 ", "12,5", "12.50")) == 12.5
  expect read_number<Stock>("-1") fails Problem { message: "Enter a volume from 0 to 10,000 µL." }
  expect read_number<Stock>(each("", "lots", "1.234")) fails Problem {
    message: "Enter a number, with at most two decimal places.",
  }

  expect read_number<Stock>("1,500") fails Problem {
    message: "“1,500” could be read two ways. Write it without the comma.",
  }

  expect read_number<Usable>("7.5") fails Problem { message: "Enter a whole number." }
}
