// The notices that are showing or waiting their turn. The page has room for only a few at a time.
// notices.stet posts and shows them.

// style.css gives `.notice-room` the height for this many.
const most_shown = 2

pub type Topic = warning | refusal | handover

pub data Notice { key id: Int, text: Text, topic: Topic }

// The oldest is first.
pub type Notices { pub readonly queue: List<Notice> = [], next_id: Int = 0 }
  // No two share an id.
  claim every notice in @queue { notice.id < @next_id }
  claim every one in @queue {
    every other in @queue { one.id != other.id or one == other }
  }

pub fn Notices.new() -> Notices { Notices {} }

pub fn Notices.post(edit self, text: Str, topic: Topic) {
  claim @queue.last() is some(last) and last.text == text and last.topic == topic

  // However fast they come, none is lost, unless it's a refusal's that gives way to another.
  claim every notice in old @queue {
    @queue.has(notice) or (notice.topic is :refusal and topic is :refusal)
  }

  if topic is :refusal { @queue.retain(notice => notice.topic is not :refusal) }
  @queue.push(Notice { id: @next_id, text, topic })
  @next_id += 1
}

// For one that has had its time, or been dismissed.
pub fn Notices.remove(edit self, id: Int) {
  claim every notice in old @queue { @queue.has(notice) == (notice.id != id) }

  @queue.retain(notice => notice.id != id)
}

pub fn Notices.shown(self) -> [Notice] { @queue[..min(@queue.size, most_shown)] }

// The ids go on from where they were, so a later notice can't be taken for one of these.
pub fn Notices.clear(edit self) { @queue.clear() }

test "notices take turns, and a run of refusals keeps no warning waiting" {
  var notices = Notices()
  notices.post("gust", :warning)
  notices.post("loop", :refusal)
  notices.post("fuel", :warning)
  expect notices.shown().map(notice => notice.text) == ["gust", "loop"]

  notices.post("fault", :refusal)
  notices.post("crew", :refusal)
  expect notices.shown().map(notice => notice.text) == ["gust", "fuel"]
  notices.remove(0)
  expect notices.shown().map(notice => notice.text) == ["fuel", "crew"]
}
