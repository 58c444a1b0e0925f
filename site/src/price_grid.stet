// The chosen grade's prices, in Stet's grid, with what that needs for taps and for pasted blocks.
import browser
import extra/data_table/clipboard_text
import extra/data_table/grid
import widgets/toasts
import ./board
import ./price_entry
import ./price_rows { fits_on_names }

pub view PriceGrid() {
  <div
    role="presentation"
    on.mount={listen_ahead_of_grid(element)}
    on.pointerenter={if event.touch { end_last_taps_drag() }}
    on.click={if event.touch { begin_typing() }}
  >
    <grid.Grid table={board.table} cursor={board.cursor} label="Prices" class="matrix pin-first"/>
  </div>
}

// An `on.paste` or an `on.mousedown` would only run once the grid had acted on it.
fn listen_ahead_of_grid(wrapper: HTMLElement) {
  wrapper.on_paste(check_paste, capture: true)
  wrapper.on_mousedown(leave_for_other_cell, capture: true)
}

// A tap's mousedown comes after its pointerup, so the grid takes it for a drag that never ends. The
// next finger would extend that drag, which drops the price that's being typed.
fn end_last_taps_drag() { board.cursor.end_drag() }

// A phone has no keys to start an entry with, so there a tap does it.
fn begin_typing() {
  if board.cursor.editing is none { _ = board.cursor.begin() }
}

// The grid would report a refused price itself, but a tap's new entry clears that message at once.
fn leave_for_other_cell(press: MouseEvent) {
  other_cell = press.target?.as<Element>()?.closest("td:not(:has(input))")
  if other_cell is not none { price_entry.leave() }
}

// Keeps a block from reaching the grid if its prices could land under the wrong lengths.
fn check_paste(event: ClipboardEvent) {
  explain_refusal.stop()

  // A paste begins at the selection's left edge, wherever in it the cursor is.
  is_on_names = board.cursor.block?.left == 0
  pasted = clipboard_text.read(event.clipboard_data?.get_data("text/plain") else "")
  if not is_on_names or fits_on_names(pasted, board.rules) { return }

  event.prevent_default()
  event.stop_propagation()
  explain_refusal()
}

// Stopping this takes its toast away, so that it's never read as being about a later paste.
action explain_refusal() {
  restart if running

  _ = await toasts.show_with_button(
    "Nothing was pasted, since the columns don't line up. Click the first price and paste again.",
    "OK",
    kind: :error,
  )
}
