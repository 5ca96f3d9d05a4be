// Tells the viewer why a tap did nothing.
import ../world { Refusal }

// Each has its own number, even if it says the same as the last.
pub data Notice { number: Int, text: Text }

pub var notice: Notice? = none

pub action show(refusal: Refusal) {
  restart if running

  @notice = Notice { number: (@notice?.number else 0) + 1, text: explain(refusal) }
  await sleep(3s)
  @notice = none
}

table explain(refusal: Refusal) -> Str {
  :off_the_field => "That's outside the field."
  :no_room       => "There's no room for it there."
  :too_many      => "The field can't take any more. Tap one to remove it."
  :no_clouds     => "The clouds are spent. Wait for a shower to pass."
  :no_felling    => "No tree can be felled in a raid."
  :no_clearing   => "No bush can be cleared in a raid."
  :no_uses       => "This raid's three uses are spent."
}
