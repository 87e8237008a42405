// The shape of the discussion: its topics, and where each request sits among them. It knows nothing
// of people or time, so rearranging it can't disturb either.
import ./words { Label }

// A position in `Outline.topics`.
pub type TopicId = Size

pub data Topic { title: Label }

pub type Outline { pub readonly topics: List<Topic> = [] }

pub fn Outline.new() -> Outline { Outline {} }

pub fn Outline.add_topic(edit self, title: Label) -> TopicId {
  @topics.push(Topic { title })
  @topics.size - 1
}
