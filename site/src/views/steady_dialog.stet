// A dialog whose form keeps its width when the reasons for refusing it bring a scroll bar.
//
// The bar would narrow every field, and keeping room for one all the time would change the look of
// a form that has no reasons. So while there are reasons, the style sheet fixes the form at the
// width that it had, and the bar takes its room from the padding.
//
// The tests' browser hides scroll bars, so check a change to this by hand.
import page
import widgets/dialog

pub view SteadyDialog(children: view(), on.close, ...dialog) {
  // How much wider than the form the dialog was, with any scroll bar, before there were reasons.
  var frame_width = 0.0

  // Reasons only come after a click on the submit button, which Enter in a field sends too.
  fn measure_frame() {
    if page.exists(".field-error, .form-error") { return }
    dialog_box = page.rect(".steady") else return
    form_box = page.rect(".steady form") else return
    @frame_width = dialog_box.width - form_box.width
  }

  <dialog.AlertDialog
    class="steady"
    style.--frame-width="{@frame_width}px"
    on.click={measure_frame()}
    on.close={on.close()}
    ...
  >
    children()
  </dialog.AlertDialog>
}
