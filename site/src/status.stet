// How a status is shown. Each has an icon and words, so that nothing rests on color alone.
import icons { Icon }
import ../../src/board { Status }
import ../../src/network { PlaceKind }

pub table status_words(status: Status, kind: PlaceKind) -> Str {
  :down        | :device => "Likely cause"
  :down        | :room   => "Down"
  :check_again | _       => "Check again"
  :at_risk     | _       => "May be affected"
  :repaired    | _       => "Repaired, not confirmed"
  :working     | _       => "Working"
  :quiet       | _       => "No recent reports"
}

pub view StatusIcon(status: Status) {
  match status {
    :down => <Icon name={icons.wifi_off}/>
    :check_again => <Icon name={icons.refresh_cw}/>
    :at_risk => <Icon name={icons.circle_question_mark}/>
    :repaired => <Icon name={icons.wrench}/>
    :working => <Icon name={icons.check}/>
    :quiet => <Icon name={icons.minus}/>
  }
}

pub view StatusBadge(status: Status, kind: PlaceKind) {
  <span class="badge toned" data-status={status.name}>
    <StatusIcon status={status}/>
    {status_words(status, kind)}
  </span>
}
