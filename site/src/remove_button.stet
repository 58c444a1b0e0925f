// A button that removes a row, or a stem.
import icons { Icon }

// The next row slides under the pointer, so the second click of a double click is ignored.
pub view RemoveButton(label: Str, on.remove) {
  <button
    type="button"
    class="ghost icon"
    aria-label={label}
    data-tip="Remove"
    on.click={if event.click_count < 2 { on.remove() }}
  >
    <Icon name={icons.trash_2}/>
  </button>
}
