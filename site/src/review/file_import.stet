// Adds submissions from files, each of which is named for its student.
import ../reading/language { Language }
import ./assignment { Assignment, Refusal }

pub type Contents = code(Text) | too_long | not_text
pub data HandedIn { file_name: Text, contents: Contents }

// The names of the files that were added, and a sentence for each that was left out.
pub data Receipt { added: List<Text> = [], left_out: List<Text> = [] }

// A sentence for each added file whose name says that it's in some other language.
pub fn Receipt.misread(self, language: Language) -> List<Text> {
  @added.filter_map(file_name => {
    if Language.of_file(file_name) is some(named) and named != language {
      "{file_name} is named as {named.label}, but is being read as {language.label}."
    } else {
      none
    }
  })
}

pub fn add_files(edit assignment: Assignment, files: [HandedIn]) -> Receipt {
  var receipt = Receipt {}
  for file in files {
    if add_file(edit assignment, file) is some(why) {
      receipt.left_out.push("{file.file_name}: {why}")
    } else {
      receipt.added.push(file.file_name)
    }
  }

  receipt
}

fn add_file(edit assignment: Assignment, file: HandedIn) -> Text? {
  match file.contents {
    :too_long => return Refusal.too_long.message
    :not_text => return "This isn't a UTF-8 text file."
    :code(code) => assignment.add_submission(student_of(file.file_name), code) catch refusal {
      return refusal.message
    }
  }

  // The first file's name sets the language. It's never guessed from the code, or else a comment
  // could change it, and every score with it.
  if assignment.material.submissions.size == 1
      and Language.of_file(file.file_name) is some(language) {
    assignment.set_language(language)
  }

  none
}

fn student_of(file_name: Str) -> Text {
  (stem, ending) = file_name.cut_last('.')
  (if ending is none { file_name } else { stem }).replace("_", " ")
}

expect student_of("A._Karimov.py") == "A. Karimov" and student_of("Lola") == "Lola"
