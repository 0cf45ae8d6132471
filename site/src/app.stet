import ./figure/chart { Chart }
import ./findings { Findings }

view Page() {
  <div class="manual">
    <header>
      <hgroup>
        <h1>"Flowering Overlap Planner"</h1>
        <p>
          "Varieties of one species cross if they flower together. Keep them apart, and the seed comes true."
        </p>
      </hgroup>
    </header>
    <main>
      <Chart/>
      <aside><Findings/></aside>
    </main>
  </div>
}
