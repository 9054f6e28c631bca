import ./firings { spell }
import ./pots { Pot }

// Returns the title and the notes of a copper vase.
fn told(log: [Reading]) -> List<Text> {
  pot = Pot { glaze: :copper, form: :vase }.fire(log)
  [title(pot)] + explain(pot, log)
}

test "a sound pot's note begins with the air" {
  expect told(spell(50, 1170, is_smoky: true) + spell(10, 1190)) == [
    "red copper vase",
    "A smoky, starved fire turned the copper red. The chamber was smoky for 50 of the 60 minutes that the glaze was molten.",
    "The glaze had 60 minutes at 1120° or more, peaking at 1190°, which melted it to a gloss.",
  ]
  expect told(spell(60, 1170))[1].starts_with("Clean air turned the copper green.")
  expect told(spell(30, 1170) + spell(30, 1170, is_smoky: true))[1].starts_with("A mix of")
}

test "a crack comes first, with its time and its cause" {
  rushed = told(spell(60, 100) + spell(10, 400, climb: 71) + spell(60, 1170))
  expect rushed[0] == "cracked green copper vase" and rushed[2].starts_with("Clean air")
  expect rushed[1]
    == "Heated too fast while damp. It cracked at 21:10, at 400° and climbing 7.1° a minute. Until it first reaches 600°, a vase can't bear more than 5.5° for long."

  chilled = told(spell(10, 900, climb: -52))
  expect chilled[1].starts_with("Cooled too fast. It cracked at 20:10, at 900° and falling 5.2°")
  expect chilled[1].contains("A vase can't bear more than 4.8° for long")
  expect chilled[2].starts_with("The glaze never melted.")
  expect told(spell(10, 1170, climb: -52))[2].ends_with("It was also underfired.")
  expect told(spell(200, 1300, climb: -52))[2].ends_with("It was also overfired.")
}

test "the wrong heat is named before the color" {
  expect told(spell(9, 1000)) == [
    "chalky copper vase",
    "The glaze never melted. Its chamber peaked at 1000°, and copper needs 1120°.",
  ]
  expect told(spell(10, 1170))[0] == "underfired green copper vase"
  expect told(spell(10, 1170))[1].contains("only 25% of the melting")
  expect told(spell(200, 1300))[0] == "overfired green copper vase"
  expect told(spell(200, 1300))[1].starts_with("Too much heat.")
}

test "a ring says how far a glaze has melted, and warns before it runs" {
  expect ring_note(:copper, Melt {}) == "copper dry"
  expect ring_note(:copper, Melt { work: 1999, minutes: 9, smoky_minutes: 9 }) == "copper red, 99%"
  expect ring_note(:shino, Melt { work: 2000, minutes: 9 }) == "shino white, done"
  expect ring_note(:shino, Melt { work: 12_000, minutes: 9 }) == "shino white, hot!"
  expect ring_note(:shino, Melt { work: 16_000, minutes: 9 }) == "shino white, ran"
}
