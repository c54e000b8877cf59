// Follows typing that isn't in the design yet, so that Ctrl+Z can take it back.
import browser
import ./rules/design { Design }
import ./workshop

// A field's text from before it was typed in, and the design that the text belongs to.
data TypedOver { field: HTMLInputElement, text: Text, design: Design }

var typed_over: TypedOver? = none

// Call this just before the focused field's text changes.
pub fn begin() {
  if @typed_over?.design == workshop.kept { return }
  field = document.active_element?.as<HTMLInputElement>() else return
  @typed_over = TypedOver { field, text: field.value, design: workshop.kept }
}

pub fn forget() { @typed_over = none }

// Returns false if there was no such typing.
pub fn take_back() -> Bool {
  before = @typed_over.take() else return false

  // A number field's value is blank while its text isn't a number.
  is_changed = before.field.value != before.text or before.field.validity.bad_input
  if before.design != workshop.kept or not is_changed { return false }
  before.field.value = before.text
  before.field.set_custom_validity("")
  true
}
