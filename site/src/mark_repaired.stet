// The button with which a technician posts a repair from a card on the board.
import icons { Icon }
import ../../src/log { Position }
import ./technician_tools { post_repair }

// `loaded` is the end of the log when the board was opened. The card keeps up with the server, so
// it may have complaints from after that, which a repair has to leave open.
pub view MarkRepaired(place: Int, complaints: List<Int>, loaded: Position) {
  live chosen = complaints.filter(serial => serial <= loaded.serial)

  <button
    class="small"
    disabled={@chosen.is_empty()}
    on.click={await post_repair(place, loaded, @chosen, "")}
  >
    <Icon name={icons.wrench}/>
    "Mark repaired"
  </button>
}
