// What the latest replan did, for as long as the hiker wants to see it.
import icons { Icon }
import ../state

pub view WhatChanged() {
  <div class="changed" role="status">
    if not state.latest_changes.is_empty() {
      <div class="card stack">
        <header class="row">
          <h2>"What changed"</h2>
          <button
            class="ghost icon small end"
            aria-label="Dismiss the changes"
            on.click={state.dismiss_changes()}
          >
            <Icon name={icons.x}/>
          </button>
        </header>
        <ul>
          for at, change in state.latest_changes key at {
            <li><b>"{change.place} "</b><span>{change.what}</span></li>
          }
        </ul>
      </div>
    }
  </div>
}
