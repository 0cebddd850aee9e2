// A made-up class, to try the page on. Bekzod disguised Aziz's work, Timur took one function from
// Nodira, Dilnoza and Kamola worked together, and nearly everyone used the sort from class.
import ../review/assignment { Assignment }

const starter: Str = embed "starter.py"
const aziz: Str = embed "aziz.py"
const bekzod: Str = embed "bekzod.py"
const dilnoza: Str = embed "dilnoza.py"
const jasur: Str = embed "jasur.py"
const kamola: Str = embed "kamola.py"
const malika: Str = embed "malika.py"
const nodira: Str = embed "nodira.py"
const timur: Str = embed "timur.py"

pub fn sample_class() -> Assignment {
  var sample = Assignment("Chorsu bazaar (a sample)")
  {
    sample.set_starter(starter)
    sample.add_submission("Aziz", aziz)
    sample.add_submission("Bekzod", bekzod)
    sample.add_submission("Dilnoza", dilnoza)
    sample.add_submission("Jasur", jasur)
    sample.add_submission("Kamola", kamola)
    sample.add_submission("Malika", malika)
    sample.add_submission("Nodira", nodira)
    sample.add_submission("Timur", timur)
  } catch _ {
    panic("the sample class is valid")
  }

  sample
}
