import widgets/dialog
import ./views/book { Book }
import ./views/dock { Dock }
import ./views/masthead { Masthead }
import ./views/passage { RiddleDialog }
import ./views/stage { Stage }

view Page() {
  <div class="page">
    <Masthead/>
    <main class="world"><Stage/><Dock/></main>
    <Book/>
    <RiddleDialog/>
    <dialog.ConfirmDialog/>
  </div>
}
