// The program that's running: which one it is, and what it has just done.
import ../listing
import ../rules/levels { App }
import ../session

pub view Running() {
  live level = session.game.level
  live swept = session.game.swept_in_level

  <section class="running" aria-label="The program">
    <div role="status">
      <div class="level" key={@level.number}>
        <h2><small>"Level {@level.number} "</small> "./{@level.app.name}"</h2>
        <div class="hints">
          for app in App.all { <p class.current={app == @level.app}>{app.hint}</p> }
        </div>
      </div>
    </div>
    <div class="quota">
      <progress aria-label="Boxes swept in this level" max={@level.quota} value={@swept}></progress>
      <span>"{@level.quota - @swept} to go"</span>
    </div>
    <ol class="listing" aria-label="Latest lines">
      for line in listing.lines {
        <li class={line.kind.name}><span>{line.number}</span> <code>{line.code}</code></li>
      }
    </ol>
  </section>
}
