import site
import ./mat { Mat }
import ./notebook { Notebook }

const config = site.Config { base: "./" }

view Page() {
  <div class="page">
    <header class="masthead">
      <hgroup>
        <h1>"Unfold It " <em>"in Your Head"</em></h1>
        <p>"Watch the folds, then predict the zigzag that opens out."</p>
      </hgroup>
    </header>
    <main class="desk">
      <Mat/>
      <Notebook/>
    </main>
  </div>
}
