import icons { Icon }
import site
import widgets/toasts
import ./address
import ./state
import ./views/chart { Chart }
import ./views/decoder { Decoder }
import ./views/gallery { Gallery }
import ./views/horizon { Horizon }
import ./views/lookout { Lookout }
import ./views/notes { Notes }
import ./views/sector_editor { SectorEditor }
import ./views/timeline { Timeline }

const config = site.Config { base: "./" }

view Page() {
  <main id="top" class="dark" tabindex="-1">
    <header class="masthead">
      <hgroup>
        <h1>"Lighthouse Notation Explained"</h1>
        <p>"Copy a light from the chart, then sail round it to see what you'd see."</p>
      </hgroup>
      <div class="row">
        <button class="small" on.click={Window.scroll_to("examples")}>"Examples"</button>
        <button class="small" on.click={address.copy_link()}>
          <Icon name={icons.link}/>"Copy link"
        </button>
      </div>
    </header>
    <Decoder/>
    <div class="bench" class.several={state.has_several}>
      <Chart/>
      <div class="side">
        <Lookout/>
        <Timeline/>
      </div>
      <div class="side">
        <SectorEditor/>
        <Notes/>
      </div>
      <Horizon/>
    </div>
    <Gallery/>
    <toasts.ToastList/>
  </main>
}
