// The rule book.
import ../../src/book
import ./layout { Layout }

view BookScreen() at "/" in Layout {
  live entries = await Server.book.entries()

  <h1>"Rule book"</h1>
  <button on.click={Server.sign_out("/")}>"Sign out"</button>
  if @entries.is_empty() { <p class="empty">"The book is empty"</p> }
  for entry in @entries { <p>"{entry.heading.title}: {entry.wording}"</p> }
}
