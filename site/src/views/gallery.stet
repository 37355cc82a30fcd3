// Other lights to try.
import ../replacing
import ../rules/entry { read_entry }
import ../rules/examples { Example }
import ../rules/light { Light }
import ../state
import ./strip { Strip }
import ./unbroken { Unbroken }

fn lights_of(example: Example) -> List<Light> {
  entry = read_entry(example.text) catch _ { panic("every example can be read") }
  entry.map(description => description.light)
}

pub view Gallery() {
  <section id="examples" aria-label="Examples" tabindex="-1">
    <header>
      <h2>"More lights to try"</h2>
      <p class="muted">"Each strip is one period, with assumed flash lengths."</p>
    </header>
    <ul>
      for example in Example.all {
        <li>
          <button
            class="plain"
            aria-label="{example.title}: {example.text}"
            aria-current={if example.text == state.typed { "true" }}
            on.click={replacing.show_example(example)}
          >
            <span class="notation"><Unbroken text={example.text}/></span>
            <small>{example.title}</small>
            <span class="strips">
              for index, light in lights_of(example) key index {
                <Strip light={light} color={light.colors[0]}/>
              }
            </span>
          </button>
        </li>
      }
    </ul>
  </section>
}
