// The words on the screens that fishers use, which can be translated.
import messages

pub table Say | text: Literal? {
  map         | `Diagram of the river`
}

pub Say is translated
