// Other lights to try.
import ../replacing
import ../rules/examples { Example }
import ../rules/light { Light }
import ../rules/notation { read_description }
import ../state
import ./strip { Strip }
import ./unbroken { Unbroken }

fn light_of(example: Example) -> Light {
  description = read_description(example.text) catch _ { panic("every example can be read") }
  description.light
}

pub view Gallery() {
  <section id="examples" aria-label="Examples" tabindex="-1">
    <header>
      <h2>"More lights to try"</h2>
      <p class="muted">"Each strip is one period, with assumed flash lengths."</p>
    </header>
    <ul>
      for example in Example.all {
        light = light_of(example)
        <li>
          <button
            class="plain"
            aria-label="{example.title}: {example.text}"
            aria-current={if example.text == state.typed { "true" }}
            on.click={replacing.show_example(example)}
          >
            <span class="notation"><Unbroken text={example.text}/></span>
            <small>{example.title}</small>
            <Strip light={light} color={light.colors[0]}/>
          </button>
        </li>
      }
    </ul>
  </section>
}
