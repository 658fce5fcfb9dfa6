// The plan's flags, on a stop's card and in a list of them all, and those that are put away.
import icons { Icon }
import ../notices { Fix, Notice, by_urgency }
import ../state
import ../words

pub view StopNotices(stop: Int, can_put_away: Bool = false) {
  for at, notice in state.notices if notice.stop == stop key at {
    <div class="notice" data-tone={notice.tone}>
      <ToneIcon notice={notice}/>
      <p><b>"{notice.title}. "</b>{notice.detail}</p>
      if notice.fix is some(fix) {
        <button
          class="small"
          aria-label="{label_of(fix)} at {state.plan.place_name(stop)}"
          on.click={apply(stop, fix)}
        >
          {label_of(fix)}
        </button>
      }
      if can_put_away and not notice.always_shows {
        <button
          class="small screen-only"
          aria-label="Got it: {notice.title} at {state.plan.place_name(stop)}"
          on.click={state.set_put_away(notice.words(), true)}
        >
          "Got it"
        </button>
      }
    </div>
  }
}

pub view Attention() {
  live notices = by_urgency(state.notices)

  <div class="card stack attention">
    <h2>"Needs attention"</h2>
    if @notices.is_empty() {
      <p class="all-clear">
        <Icon name={icons.circle_check}/>
        if state.notices_away.is_empty() {
          "Nothing. Every stop is open when you get there, and no box is missed."
        } else {
          "Nothing, apart from what you've put away."
        }
      </p>
    }
    <NoticeLinks notices={@notices}/>
    if not state.notices_away.is_empty() { <PutAway notices={by_urgency(state.notices_away)}/> }
  </div>
}

view PutAway(notices: [Notice]) {
  <details class="put-away">
    <summary>"Put away ({notices.size})"</summary>
    <ul tabindex="-1">
      for at, notice in notices key at {
        place = state.plan.place_name(notice.stop)
        <li>
          <p><b>"{place}: "</b>"{notice.title}. "<span class="muted">{notice.detail}</span></p>
          <button
            class="small screen-only"
            aria-label="Bring back: {notice.title} at {place}"
            on.click={state.set_put_away(notice.words(), false)}
          >
            "Bring back"
          </button>
        </li>
      }
    </ul>
  </details>
}

view NoticeLinks(notices: [Notice]) {
  for at, notice in notices key at {
    <a class="notice" data-tone={notice.tone} href="#stop-{notice.stop}">
      <ToneIcon notice={notice}/>
      <p><b>"{state.plan.place_name(notice.stop)}: "</b>{notice.title}</p>
    </a>
  }
}

view ToneIcon(notice: Notice) {
  match notice.tone {
    :problem => <Icon name={icons.octagon_alert}/>
    :warning => <Icon name={icons.triangle_alert}/>
    :note => <Icon name={icons.info}/>
  }
}

fn label_of(fix: Fix) -> Text {
  match fix {
    :wait(days) => "Wait {words.days(days)}"
    :put_back => "Stop after all"
  }
}

fn apply(id: Int, fix: Fix) {
  match fix {
    :wait(days) => state.set_rest_days(id, state.trip.stops[id].rest_days + days)
    :put_back => state.set_skipped(id, false)
  }
}
