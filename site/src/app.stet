import ./stage { Stage }

view Page() {
  <div class="theater light">
    <header>
      <h1>"Who's " <em>"Flat"</em> " in the Quartet"</h1>
    </header>
    <main>
      <div class="house"><Stage/></div>
    </main>
  </div>
}
