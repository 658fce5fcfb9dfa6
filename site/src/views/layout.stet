// The frame round every screen.
import icons { Icon }
import router
import widgets/dialog
import widgets/shortcuts
import widgets/toasts
import widgets/tooltips
import ../state
import ./book_menu { BookForms, BookMenu, UnreadableBook }

type Shortcut = undo | redo

const commands = [
  shortcuts.Command { id: Shortcut.undo, label: "Undo", keys: "mod+z" },
  shortcuts.Command { id: Shortcut.redo, label: "Redo", keys: "mod+shift+z" },
]

pub view Layout(children: view()) {
  var listener = shortcuts.Listener()

  fn press(key: KeyEvent) {
    shortcut = @listener.press(key, commands) else return
    match shortcut {
      :undo => state.go_back()
      :redo => state.go_forward()
    }
  }

  <div class="shell" on.keydown={press(event)}>
    <header>
      <a class="brand" href="/"><Icon name={icons.package}/>"Box Book"</a>
      <nav>
        <NavLink href="/" section=""><Icon name={icons.route}/>"Trail"</NavLink>
        <NavLink href="/calendar" section="calendar">
          <Icon name={icons.calendar_days}/>"Calendar"
        </NavLink>
        <NavLink href="/boxes" section="boxes"><Icon name={icons.boxes}/>"Boxes"</NavLink>
        <NavLink href="/pantry" section="pantry"><Icon name={icons.wheat}/>"Pantry"</NavLink>
        <NavLink href="/gear" section="gear"><Icon name={icons.tent}/>"Gear"</NavLink>
      </nav>
      <div class="row tools">
        <button
          class="ghost icon"
          aria-label="Undo"
          data-tip="Undo"
          disabled={not state.can_undo}
          on.click={state.go_back()}
        >
          <Icon name={icons.undo_2}/>
        </button>
        <button
          class="ghost icon"
          aria-label="Redo"
          data-tip="Redo"
          disabled={not state.can_redo}
          on.click={state.go_forward()}
        >
          <Icon name={icons.redo_2}/>
        </button>
        <BookMenu/>
      </div>
    </header>
    <main class="flow">
      if state.can_read_saved() { children() } else { <UnreadableBook/> }
    </main>
    <BookForms/>
    <dialog.ConfirmDialog/>
    <toasts.ToastList/>
    <tooltips.Tooltips/>
  </div>
}

view NavLink(section: Str, children: view(), ...a) {
  <a aria-current={if (router.segments().first() else "") == section { "page" }} ...>
    children()
  </a>
}
