// The button with which a technician posts a repair from a card on the board.
import icons { Icon }
import ../../src/log { Position }
import ./double_press
import ./late_complaints { LateNotice, post_repair, split }

// The end of the log when the board was opened, and as it's drawn now.
pub data Positions { loaded: Position, drawn: Position }

// Including a card's late complaints counts as loading that card again, and no other.
pub view MarkRepaired(place: Int, complaints: List<Int>, positions: Positions) {
  var included: Position? = none
  live seen = @included else positions.loaded
  live came = split(complaints, @seen, serial => serial)

  <button
    class="small"
    disabled={@came.in_time.is_empty()}
    on.click={await post_repair(place, @seen, @came.in_time, "")}
  >
    <Icon name={icons.wrench}/>
    "Mark repaired"
  </button>
  <LateNotice screen={:board} count={@came.late.size}>
    <button
      class="small"
      on.click={
        double_press.guard()
        @included = positions.drawn
      }
    >
      if @came.late.size == 1 { "Include it" } else { "Include them" }
    </button>
  </LateNotice>
}
