// Takes a whole class's files at once.
import icons { Icon }
import uploads
import widgets/toasts
import ../desk
import ../review/assignment { max_code_bytes }
import ../review/file_import { Contents, HandedIn, Receipt, add_files }
import ../shelf
import ./warning { Warning }

// What became of each assignment's files. She may have gone on before they were all read.
var receipts = Map<Text, Receipt>()

// Files can be dropped anywhere on its children.
pub view FileDrop(children: view()) {
  action take_files(files: List<File>) {
    queue if running

    key = copy desk.open_key
    var handed_in = List<HandedIn>()
    for file in files {
      contents = await contents_of(file)
      handed_in.push(HandedIn { file_name: Files.name(file), contents })
    }

    var receipt = Receipt {}
    shelf.change(key, it => receipt = add_files(edit it, handed_in))
    added = receipt.added.size
    if added > 0 {
      toasts.show("Added {added.with_noun("submission", "submissions")}.", kind: :success)
    }

    edit so_far = @receipts.get_or_insert(key, Receipt {})
    so_far.added += receipt.added
    so_far.left_out += receipt.left_out
  }

  <uploads.DropZone class="stack" on.files={take_files(value)}>
    <div class="target row">
      <Icon name={icons.files}/>
      <p>
        "Have files? Drop them all here. "
        <span class="muted">"Name each for its student, as in Aziz_Karimov.py."</span>
      </p>
      <uploads.FileButton on.files={take_files(value)}>"Choose files"</uploads.FileButton>
    </div>
    // A word processor may copy a picture along with the text, and it's the text that she wants.
    <div on.paste={if not event.text.is_empty() { event.stop_propagation() }}>
      children()
    </div>
  </uploads.DropZone>
}

fn contents_of(file: File) -> Contents {
  if Files.size(file) > max_code_bytes { return :too_long }
  if await Files.read_text(file) is some(code) { :code(code) } else { :not_text }
}

pub view FileWarnings() {
  receipt = @receipts.get(desk.open_key) else return

  <Warning
    heading="Some files were left out"
    problems={receipt.left_out}
    on.close={@receipts[desk.open_key].left_out = []}
  />
  <Warning
    heading="Check the language, or the scores may be wrong"
    problems={receipt.misread(desk.material.language)}
    on.close={@receipts[desk.open_key].added = []}
  />
}
