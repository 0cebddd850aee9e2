// A paper is a submission that has been read, with the student's own tokens picked out.
import ../comparing/origins { Given, Origin }
import ../comparing/work { Work }
import ../reading/language { Language }
import ../reading/pieces { Symbol }
import ../reading/tokens { Token, symbols_of, tokenize }
import ./assignment { Submission }

pub type Paper {
  pub readonly id: Int,
  pub readonly student: Text,
  pub readonly code: Text,
  pub readonly line_starts: List<Int>,
  pub readonly tokens: List<Token>,
  pub readonly origins: List<Origin>,
  // Where the student's own tokens are among all of them.
  pub readonly own: List<Size>,
  // Those tokens alone, as if the rest had never been there. Only this is compared.
  pub readonly work: Work,
}
  claim @origins.size == @tokens.size
  // No token is her own twice over.
  claim every later in 0..@own.size {
    @own[later] < @tokens.size and every earlier in 0..later { @own[earlier] < @own[later] }
  }

pub fn Paper.new(submission: Submission, language: Language, given: Given) -> Paper {
  spec all = symbols_of(language, submission.code.char_list())

  // The work has no token from the starter code or a lesson.
  claim result.work.symbols == result.own.map(at => all[at])
  claim every at in result.own { not given.accounts_for(all, at) }

  // It has every token that's her own.
  claim result.origins == given.origins(all) and given.spares(all, result.origins)
  claim every at, origin in result.origins { result.own.has(at) == (origin == :own) }
  claim result.id == submission.id and result.student == submission.student
  claim result.code == submission.code and result.tokens.map(token => token.symbol) == all

  tokens = tokenize(language, submission.code)
  symbols = tokens.map(token => token.symbol)
  origins = given.origins(symbols)
  own = own_positions(origins)
  Submission { id, student, code } = submission
  Paper {
    id,
    student,
    code,
    line_starts: line_starts_in(code),
    tokens,
    origins,
    own,
    work: work_of(symbols, own),
  }
}

fn line_starts_in(code: Str) -> List<Int> {
  var starts: List<Int> = [0]
  for offset, byte in code.bytes {
    if byte == '\n' { starts.push(offset + 1) }
  }

  starts
}

fn own_positions(origins: [Origin]) -> List<Size> {
  var own = List<Size>()
  for at, origin in origins {
    if origin == :own { own.push(at) }
  }

  own
}

fn work_of(symbols: [Symbol], own: [Size]) -> Work { Work(own.map(at => symbols[at])) }

pub spec fn Paper.symbols(self) -> [Symbol] { @tokens.map(token => token.symbol) }

pub fn Paper.count(self, origin: Origin) -> Int { @origins.count(it => it == origin) }

pub fn Paper.own_token(self, position: Int) -> Token { @tokens[@own[position]] }

pub fn Paper.spelling(self, token: Token) -> Str { @code[token.start..token.end] }

// The number of the line that a byte is on, counting from 1.
pub fn Paper.line_at(self, offset: Int) -> Int {
  @line_starts.partition_point(start => start <= offset)
}

pub fn Paper.line_count(self) -> Int { @line_at(@code.trim_end().size) }
