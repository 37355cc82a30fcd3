import site
import ./views/chart { Chart }
import ./views/decoder { Decoder }
import ./views/horizon { Horizon }
import ./views/lookout { Lookout }
import ./views/sector_editor { SectorEditor }
import ./views/timeline { Timeline }

const config = site.Config { base: "./" }

view Page() {
  <main class="dark">
    <header class="masthead">
      <hgroup>
        <h1>"Lighthouse Notation Explained"</h1>
        <p>"Copy a light from the chart, then sail round it to see what you'd see."</p>
      </hgroup>
    </header>
    <Decoder/>
    <div class="bench">
      <Chart/>
      <div class="side">
        <Lookout/>
        <Timeline/>
      </div>
      <SectorEditor/>
      <Horizon/>
    </div>
  </main>
}
