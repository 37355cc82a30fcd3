// What the page takes for granted.
pub view Notes() {
  <section class="panel" aria-label="Good to know">
    <header><h2>"Good to know"</h2></header>
    <ul>
      <li>
        <strong>"A chart doesn't time the flashes. "</strong>
        "It gives their number and the period. The real lengths are in the list of lights."
      </li>
      <li>
        <strong>"A stated range is for clear weather, "</strong>
        "with ten miles of visibility. Haze shortens it, and the tide moves the horizon."
      </li>
      <li>
        <strong>"This page is for learning. "</strong>
        "Navigate by a corrected chart."
      </li>
    </ul>
  </section>
}
