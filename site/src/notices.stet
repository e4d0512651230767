// A notice's life: what it's posted for, how it shows, and what ends it.
import tab
import widgets/toasts
import ./facilities { Alarm }
import ./layout { Layout }
import ./night { News, Night }
import ./notice_queue { Notice, Notices, Topic }
import ./words

pub var pending = Notices()

// ## Posting

pub fn announce(news: News, plan: Layout) {
  if words.warning(news, plan) is some(text) {
    @pending.post(text, if news.event is :refused(_) { :refusal } else { :warning })
  }
}

// `fuel_before` has each place's ticks of fuel, before the night last moved on.
pub fn warn_of_fuel(night: Night, fuel_before: [Int]) {
  for at, facility in night.facilities {
    for alarm in Alarm.all {
      if alarm.sounds(fuel_before[at], facility.fuel_ticks(night.grid)) {
        @pending.post(words.fuel_warning(facility.kind, alarm), :warning)
      }
    }
  }
}

pub fn announce_handover() { @pending.post(words.handover_notice, :handover) }

// ## Showing and ending

data Manner { kind: toasts.Kind, time_shown: Duration }

const bad_news = Manner { kind: :warning, time_shown: 4s }
const helpers_news = Manner { kind: :info, time_shown: 5s }

table manner_of(topic: Topic) -> Manner {
  :warning or :refusal => bad_news
  :handover            => helpers_news
}

// Toasts would lie over a dialog, so notices wait while one is open.
pub view NoticeRoom(is_paused: Bool) {
  <div class="notice-room"></div>
  if not is_paused {
    for notice in @pending.shown() { <Toast notice={notice}/> }
  }
}

// A notice ends when it's dismissed or has had its time, whichever comes first.
view Toast(notice: Notice) {
  live manner = manner_of(notice.topic)

  // Only a toast that has a button can be waited for or withdrawn. style.css hides that button.
  task show_until_dismissed {
    _ = await toasts.show_with_button(notice.text, "", kind: @manner.kind, duration: 0s)
    @pending.remove(notice.id)
  }

  // The toast's own timer would stop for the mouse and the focus, and keep later notices waiting.
  task end_turn {
    run while tab.visible

    await sleep(@manner.time_shown)
    @pending.remove(notice.id)
  }
}

// Ends them all, whether they're showing or waiting.
pub fn clear() {
  claim @pending.queue.is_empty()

  @pending.clear()
}
