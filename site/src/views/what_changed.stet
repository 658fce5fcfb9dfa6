// What the latest change did, for as long as the hiker wants to see it.
import icons { Icon }
import ../state

pub view WhatChanged() {
  <div class="changed" role="status">
    if not state.latest_changes.is_empty() {
      <div class="card stack">
        <header class="row">
          <h2>"What changed"</h2>
          <button
            class="ghost icon small end"
            aria-label="Dismiss the changes"
            on.click={state.dismiss_changes()}
          >
            <Icon name={icons.x}/>
          </button>
        </header>
        <ul tabindex="0" aria-label="Changes">
          for at, change in state.latest_changes key at {
            <li>
              <b>"{change.place} "</b>
              <span>
                for position, part in change.parts key position {
                  if position > 0 { ", " } <span>{part}</span>
                }
              </span>
            </li>
          }
        </ul>
      </div>
    }
  </div>
}
