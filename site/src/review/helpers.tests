import ./assignment { Material, Submission }

// The students are named 0, 1, 2 and so on.
pub fn class_of(codes: [Str]) -> Material {
  Material {
    submissions: List.filled_by(codes.size, id => Submission {
      id,
      student: "{id}",
      code: codes[id],
    }),
  }
}

// A line of exactly 20 tokens, which has no run in common with one for another number.
pub fn line(number: Int) -> Text { "x = {number}" + " + {number}".repeat(8) + ";\n" }
