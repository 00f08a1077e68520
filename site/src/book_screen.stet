// The rule book.
import ../../src/book
import ./layout { Shell }

view BookScreen() at "/" in Shell {
  live entries = await Server.book.entries()

  <h1>"Rule book"</h1>
  if @entries.is_empty() { <p class="empty">"The book is empty"</p> }
  for entry in @entries { <p>"{entry.heading.title}: {entry.wording}"</p> }
}
