// The button with which a technician posts a repair from a card on the board.
import icons { Icon }
import ../../src/log { Position }
import ./double_press
import ./technician_tools { post_repair }

// The end of the log when the board was opened, and as it's drawn now.
pub data Positions { loaded: Position, drawn: Position }

// The card keeps up with the server, so it may have complaints from after the board was opened. A
// repair leaves those open until the technician includes them.
pub view MarkRepaired(place: Int, complaints: List<Int>, positions: Positions) {
  var included: Position? = none
  live seen = @included else positions.loaded
  live chosen = complaints.filter(serial => serial <= @seen.serial)
  live late_count = complaints.size - @chosen.size

  <button
    class="small"
    disabled={@chosen.is_empty()}
    on.click={await post_repair(place, @seen, @chosen, "")}
  >
    <Icon name={icons.wrench}/>
    "Mark repaired"
  </button>
  if @late_count > 0 {
    <div class="late" role="status">
      <p>
        {@late_count.with_noun("complaint", "complaints")}
        " came in after you opened the board, and will stay open."
      </p>
      <button
        class="small"
        on.click={
          double_press.guard()
          @included = positions.drawn
        }
      >
        if @late_count == 1 { "Include it" } else { "Include them" }
      </button>
    </div>
  }
}
