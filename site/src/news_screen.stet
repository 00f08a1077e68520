// What has changed in the last 30 days.
import icons { Icon }
import time { Date }
import ../../share/days
import ../../src/items { Item }
import ../../src/news
import ./layout { Shell }

view NewsScreen() at "/news" in Shell {
  live news = await Server.news.latest()
  live unread_ids = @news.items.filter(item => item.is_unread).map(item => item.id)

  <title>"News"</title>
  <header>
    <hgroup><h1>"News"</h1><p>"What has changed in the last 30 days."</p></hgroup>
    <button disabled={@unread_ids.is_empty()} on.click={await mark_read(@unread_ids)}>
      <Icon name={icons.check_check}/>"Mark all as read"
    </button>
  </header>
  if @news.items.is_empty() {
    <div class="empty card">
      <Icon name={icons.newspaper}/>
      <h2>"There's no news"</h2>
      <p>"Proposals, trials and changes to the book will show up here."</p>
    </div>
  } else {
    <ol class="card news">
      for item in @news.items { <ItemRow item={item} today={@news.today}/> }
    </ol>
  }
}

// The server takes 2 MB in a call, which is about 45,000 ids.
fn mark_read(take ids: List<Text>) {
  for some_ids in ids.chunks(20_000) { await Server.news.mark_read(some_ids) }
}

view ItemRow(item: Item, today: Date) {
  <li class.unread={item.is_unread}>
    <div class="row">
      <h2>
        if item.proposal_id is some(id) {
          <a href="/trials/{id}">{item.title}</a>
        } else {
          <a href="/rules/{item.rule_id}">{item.title}</a>
        }
      </h2>
      if item.is_unread { <span class="badge primary">"Unread"</span> }
      <small class="muted end">{days.name(item.day, today)}</small>
    </div>
    <p class="typed">{item.event.tell(item.title, today)}</p>
  </li>
}
