// The warning that a change wasn't stored. It can be read and dismissed even over a dialog.
import ../unsaved

pub view UnsavedWarning() {
  if not unsaved.needs_warning { return }

  <div class="holder">
    <div class="unsaved" popover="manual" role="alert" on.mount={Window.show_above_modals(element)}>
      <span>"Your changes couldn't be saved on this device."</span>
      <button class="link" on.click={unsaved.dismiss()}>"Dismiss"</button>
    </div>
  </div>
}
