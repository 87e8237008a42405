// The state of the interface, and what the facilitator can do to it. There are no ports here.
import ./outline { Outline }
import ./words { Label, tidy }

pub type Dialog = new_topic

pub data App {
  outline: Outline = Outline.new(),
  selected: Size = 0,
  dialog: Dialog? = none,
  // What's been typed in the dialog.
  draft: Text = "",
}

pub fn App.open(edit self, dialog: Dialog) {
  @dialog = dialog
  @draft.clear()
}

pub fn App.add_topic(edit self) {
  title = Label.of(tidy(@draft)) else return
  @selected = @outline.add_topic(title)
  @dialog = none
}
