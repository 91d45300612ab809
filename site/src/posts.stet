// Reports, updates and repairs, as they appear in a thread or on a card.
import icons { Icon }
import widgets/relative_time { RelativeTime }
import ../../src/timeline { Post, PostKind }

table deed(kind: PostKind) -> (Str, Str) {
  :down         => ("said ", " is down")
  :still_down   => ("said ", " is still down")
  :working      => ("said ", " is working")
  :withdrawal   => ("withdrew a complaint about ", "")
  :update       => ("posted an update on ", "")
  :repair       => ("repaired ", "")
  :stop_waiting => ("stopped waiting at ", "")
}

pub view Timeline(posts: List<Post>) {
  <ol class="timeline">
    for post in posts { <PostRow post={post}/> }
  </ol>
}

view PostRow(post: Post) {
  live words = deed(post.kind)

  <li data-kind={post.kind.name}>
    <span class="marker"><PostIcon kind={post.kind}/></span>
    <div class="body">
      <div class="heading">
        <p class="deed">
          <b>{post.author}</b>
          " {@words.0}"
          <a href="/places/{post.place.id}">{post.place.name}</a>
          {@words.1}
        </p>
        if post.is_live { <span class="badge danger">"Open"</span> }
        <RelativeTime at={post.at} is_past={true}/>
      </div>
      if not post.note.is_blank() { <p class="note">{post.note}</p> }
      if post.kind is :repair | :working and post.closed_count > 0 {
        <small class="muted">
          "Closed {post.closed_count.with_noun("complaint", "complaints")}"
        </small>
      }
    </div>
  </li>
}

// The technicians' latest word, for a card.
pub view News(latest: Post?, kept_update: Post?, has_complaint: Bool) {
  if latest is some(post) { <NewsItem post={post} has_complaint={has_complaint}/> }
  if kept_update is some(post) { <NewsItem post={post} has_complaint={has_complaint}/> }
}

view NewsItem(post: Post, has_complaint: Bool) {
  live verdict = if has_complaint {
    "A repair was posted, but this is still open."
  } else {
    "Repaired."
  }

  <div class="news">
    <PostIcon kind={post.kind}/>
    <div>
      <p class="note">
        if post.kind is :repair { "{@verdict} {post.note}" } else { {post.note} }
      </p>
      <small class="muted">
        "{post.author} on {post.place.name}, "
        <RelativeTime at={post.at} is_past={true}/>
      </small>
    </div>
  </div>
}

view PostIcon(kind: PostKind) {
  match kind {
    :down | :still_down => <Icon name={icons.wifi_off}/>
    :working => <Icon name={icons.check}/>
    :withdrawal => <Icon name={icons.undo_2}/>
    :update => <Icon name={icons.megaphone}/>
    :repair => <Icon name={icons.wrench}/>
    :stop_waiting => <Icon name={icons.circle_stop}/>
  }
}
