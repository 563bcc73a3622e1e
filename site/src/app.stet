import ./views/stage { Stage }

view Page() {
  <div class="page">
    <header class="masthead"><h1>"Before There Were Birds"</h1></header>
    <main class="world"><Stage/></main>
  </div>
}
