import ./views/book { Book }
import ./views/dock { Dock }
import ./views/stage { Stage }

view Page() {
  <div class="page">
    <header class="masthead"><h1>"Before There Were Birds"</h1></header>
    <main class="world"><Stage/><Dock/></main>
    <Book/>
  </div>
}
