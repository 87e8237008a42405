// The state of the interface, and what the facilitator can do to it. There are no ports here.
import ./meeting { Kind, Meeting }
import ./outline { Item, RequestId }
import ./picker { Choice }
import ./words { Label, tidy }

pub type Dialog = new_topic | new_hand(Kind, under: Item)

// What's been entered in the dialog.
pub data Form { text: Text = "", note: Text = "", choice: Size = 0 }

pub data App {
  meeting: Meeting,
  // This is none only while there are no topics.
  selected: Item?,
  dialog: Dialog? = none,
  form: Form = Form {},
  // What the last key did, or why it did nothing.
  notice: Text = "",
}

pub fn App.new(take meeting: Meeting) -> App {
  App { selected: if meeting.outline.topics.is_empty() { none } else { :topic(0) }, meeting }
}

// A lowered hand stays in sight until the selection leaves it.
pub fn App.rows(self) -> List<Item> {
  @meeting.outline.rows(id => @selected == :request(id) or @meeting.requests[id].state != :lowered)
}

pub fn App.open(edit self, dialog: Dialog) {
  @dialog = dialog
  @form = Form {}
}

pub fn App.add_topic(edit self) {
  title = Label.of(tidy(@form.text)) else return
  @selected = :topic(@meeting.add_topic(title))
  @finish("Added the topic {title}.")
}

// A point starts a thread in the selected topic. The other kinds go under the selected row.
pub fn App.ask_who(edit self, kind: Kind) {
  item = @selected else return @refuse("Press t to add a topic first.")
  @open(
    :new_hand(kind, if kind is :point { :topic(@meeting.outline.topic_of(item)) } else { item })
  )
}

// The selection stays where it is, since several people often answer the same speaker.
pub fn App.raise_hand(edit self, who: Choice, kind: Kind, under: Item) {
  person = match who {
    :known(id) => id
    :newcomer(name) => @meeting.add_person(name) catch _ { panic("a newcomer's name is new") }
  }

  id = @meeting.raise_hand(person, kind, under, tidy(@form.note))
  @finish("Added {@meeting.name_on(id)}'s {kind.name}.")
}

pub fn App.lower_hand(edit self) {
  id = @selected_hand() else return @refuse("Select a raised hand to lower.")
  @meeting.lower_hand(id)
  @finish("Lowered {@meeting.name_on(id)}'s hand.")
}

fn App.selected_hand(self) -> RequestId? {
  if @selected is some(:request(id)) and @meeting.is_raised(id) { id } else { none }
}

fn App.finish(edit self, notice: Str) {
  @dialog = none
  @notice = notice
}

fn App.refuse(edit self, reason: Str) { @notice = reason }
