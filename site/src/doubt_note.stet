// What's said beside a log that's really thicker than its class.
import ./doubts { Doubt }
import ./words

pub view DoubtNote(doubt: Doubt?) {
  it = doubt else return

  " "
  <span class="doubt" class.warning={it.may_be_refused}>
    "really {words.centimeters(it.small_end)} cm"
    if it.may_be_refused { ", so the mill may refuse it" }
  </span>
}
