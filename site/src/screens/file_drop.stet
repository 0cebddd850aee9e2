// Takes a whole class's files at once.
import icons { Icon }
import uploads
import widgets/toasts
import ../desk
import ../review/assignment { max_code_bytes }
import ../review/file_import { Contents, HandedIn, add_files }

// Files can be dropped anywhere on its children.
pub view FileDrop(children: view()) {
  var problems: List<Text> = []

  action take_files(files: List<File>) {
    queue if running

    key = copy desk.open_key
    var handed_in = List<HandedIn>()
    for file in files {
      contents = await contents_of(file)
      handed_in.push(HandedIn { file_name: Files.name(file), contents })
    }

    var left_out = List<Text>()
    desk.change_at(key, it => left_out = add_files(edit it, handed_in))
    added = files.size - left_out.size
    if added > 0 {
      toasts.show("Added {added.with_noun("submission", "submissions")}.", kind: :success)
    }

    @problems = left_out
  }

  <uploads.DropZone class="stack" on.files={take_files(value)}>
    <div class="target row">
      <Icon name={icons.files}/>
      <p>
        "Have files? Drop them all here. "
        <span class="muted">"Name each for its student, as in Aziz_Karimov.py."</span>
      </p>
      <uploads.FileButton on.files={take_files(value)}>"Choose files"</uploads.FileButton>
    </div>
    if not @problems.is_empty() {
      <LeftOut problems={@problems} on.close={@problems = []}/>
    }
    children()
  </uploads.DropZone>
}

fn contents_of(file: File) -> Contents {
  if Files.size(file) > max_code_bytes { return :too_long }
  if await Files.read_text(file) is some(code) { :code(code) } else { :not_text }
}

view LeftOut(problems: [Text], on.close) {
  <div class="alert warning" role="alert">
    <div>
      <b>"Some files were left out"</b>
      <ul>
        for index, problem in problems key index { <li>{problem}</li> }
      </ul>
    </div>
    <button class="ghost small end" on.click={on.close()}>"Got it"</button>
  </div>
}
