// How long ago something happened, in words that can end a sentence.
import locale
import widgets/relative_time { RelativeTime }

// For this long, RelativeTime would say "now", as in "Began now".
const first_minute = 1m

pub view Ago(at: Moment) {
  var now = Clock.now()

  task follow_first_minute {
    restart on at

    @now = Clock.now()
    while @now - at < first_minute {
      await sleep(at + first_minute - @now)
      @now = Clock.now()
    }
  }

  if @now - at < first_minute {
    <time datetime="{at}" title={locale.date_time(at)}>"just now"</time>
  } else {
    <RelativeTime at={at} is_past={true}/>
  }
}
