// The first screen's words.

pub view Welcome(on.start) {
  <section class="welcome" aria-label="How to play">
    <p>
      "You are the garbage collector. Sweep up every box that no chain of arrows reaches from a root."
    </p>
    <button class="primary" autofocus on.click={on.start()}>"Start sweeping"</button>
  </section>
}
