// Tells the teacher of changes that another tab left no place for.
import ../shelf
import ./warning { Warning }

pub view Losses() {
  if shelf.losses.is_empty() { return }

  <div class="unkept">
    <Warning
      heading="These weren't kept, because of a change in another tab"
      problems={shelf.losses}
      on.close={shelf.dismiss_losses()}
    />
  </div>
}
