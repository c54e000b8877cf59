// A labelled field for a number. An entry that isn't of its `value`'s type is refused. Repeat that
// type's range as `min` and `max`, so that the browser can say why.
pub view NumberField(label: Str, ...input) {<label>"{label}"<input type="number" .../></label>}
