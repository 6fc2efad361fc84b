// The browser keeps one Undo for all of a page's fields, and runs it wherever the focus is. This
// holds it to the field that's being typed in.
import browser

// Whether the field that has the focus has been typed in, and not yet entered.
pub var is_under_way = false

pub fn watch() {
  document.on_input(_ => @is_under_way = true)
  document.on_change(_ => @is_under_way = false)
  document.on_focusin(_ => @is_under_way = false)
  document.on_beforeinput(event => {
    is_here = @is_under_way and event.target_element?.matches(":focus") == true
    if event.input_type.starts_with("history") and not is_here { event.prevent_default() }
  })
}
