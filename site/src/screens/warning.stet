// A list of problems, which stays until the teacher has seen it.
pub view Warning(heading: Str, problems: [Text], on.close) {
  if problems.is_empty() { return }

  <div class="alert warning" role="alert">
    <div>
      <b>{heading}</b>
      <ul>
        for index, problem in problems key index { <li>{problem}</li> }
      </ul>
    </div>
    <button class="ghost small end" aria-label="Got it: {heading}" on.click={on.close()}>
      "Got it"
    </button>
  </div>
}
