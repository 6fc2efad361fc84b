// Who gets Ctrl+Z and its like. A field keeps them only while it's being typed in, and the rest of
// the time they're the workshop's.
import browser

// Whether the field that has the focus has been typed in, and not yet entered.
var is_under_way = false

// Shortcuts leave these keys to any field that has the focus, so they aren't told of one at rest.
pub fn for_shortcuts(event: KeyEvent) -> KeyEvent {
  is_for_the_workshop = (event.ctrl or event.meta) and not @is_under_way
  KeyEvent { ..event, in_text_field: event.in_text_field and not is_for_the_workshop }
}

pub fn watch() {
  document.on_input(_ => @is_under_way = true)
  document.on_change(_ => @is_under_way = false)
  document.on_focusin(_ => @is_under_way = false)

  // The browser keeps one Undo for all of a page's fields, and runs it wherever the focus is. This
  // holds it to the field that's being typed in.
  document.on_beforeinput(event => {
    is_here = @is_under_way and event.target_element?.matches(":focus") == true
    if event.input_type.starts_with("history") and not is_here { event.prevent_default() }
  })
}
