// Verse Rhythm Grid: paint a poem's rhythm, and sift a translation's wordings by it.
import ./desk
import ./views/grid { Grid }

view Page() {
  <div class="app">
    <header class="masthead">
      <h1><span class="logo" aria-hidden="true"><i></i><i></i><i></i></span>"Verse Rhythm Grid"</h1>
    </header>
    <main class="desk">
      <Grid/>
    </main>
  </div>
}
