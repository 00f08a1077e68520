// The links in the bar, each with a count of what needs attention there.
import icons { Icon }
import router
import ../../src/people

pub view Navigation(is_steward: Bool, lapsing: Int, unread: Int) {
  <nav>
    <a href="/" aria-current={current(["", "rules"])}><Icon name={icons.book_open}/>"Rule book"</a>
    <a href="/trials" aria-current={current(["trials"])}>
      <Icon name={icons.flask_conical}/>"Trials"<Count count={lapsing} meaning="about to lapse"/>
    </a>
    <a href="/news" aria-current={current(["news"])}>
      <Icon name={icons.newspaper}/>"News"<Count count={unread} meaning="unread"/>
    </a>
    <a href="/history" aria-current={current(["history"])}><Icon name={icons.archive}/>"History"</a>
    if is_steward { <HouseLink/> }
  </nav>
}

view HouseLink() {
  live everyone = Server.people.list()
  live waiting = (@everyone else []).count(it => it.role is :newcomer and not it.is_disabled)

  <a href="/house" aria-current={current(["house"])}>
    <Icon name={icons.house}/>"House"<Count count={@waiting} meaning="at the door"/>
  </a>
}

view Count(count: Int, meaning: Str) {
  if count > 0 {
    <span class="badge warning">"{count}"<span class="sr-only">" {meaning}"</span></span>
  }
}

fn current(sections: [Str]) -> Literal? {
  section = router.segments().first() else ""
  if sections.has(section) { "page" } else { none }
}
