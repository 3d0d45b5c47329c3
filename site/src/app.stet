import ./free_loom { FreeLoom }

view Page() {
  <div class="page">
    <header class="masthead"><h1>"Weave a Spelling Tartan"</h1></header>
    <main><FreeLoom/></main>
  </div>
}
