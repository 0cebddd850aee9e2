import widgets/dialog
import widgets/shortcuts
import widgets/toasts
import widgets/tooltips
import ./desk
import ./review/assignment { Assignment }
import ./screens/home { Home }
import ./screens/losses { Losses }
import ./screens/verdict
import ./screens/workspace { Workspace }
import ./shelf

// An assignment is deleted only after the teacher has said yes.
claim before shelf.delete(_) { dialog.confirm returned true }

// Only the verdict's buttons and keys record one, so no score or import can.
claim never uses Assignment.decide except [verdict.run, verdict.VerdictForm]

view Page() {
  var listener = shortcuts.Listener()

  <div
    on.keydown={
      if desk.section == :pairs
          and @listener.press(verdict.in_latin(event), verdict.commands) is some(shortcut) {
        verdict.run(shortcut)
      }
    }
  >
    <Losses/>
    if desk.is_open {
      <Workspace key={desk.open_key}/>
    } else if not shelf.is_loading {
      <Home/>
    }
    <dialog.ConfirmDialog/>
    <toasts.ToastList/>
    <tooltips.Tooltips/>
  </div>
}
