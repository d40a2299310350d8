import ./bee { Site }
import ./views/board { Board }
import ./views/tally { Tally }
import ./views/turn { Turn }

view Page() {
  <main>
    <header><h1>"The Swarm Makes Up Its Mind"</h1></header>
    <div class="scene"><Board/></div>
    <aside>
      <section aria-label="The turn"><Turn/></section>
      <section aria-label="Head counts">
        for site in Site.all { <Tally site={site}/> }
      </section>
    </aside>
  </main>
}
