// The rival scout does her sums aloud.
import ../forecast { Forecast }
import ../session
import ../words
import ./bee_art { Scout }

pub view Thoughts() {
  live ahead = Forecast(session.now)
  live peak = @ahead.peak(:tower)

  <div id="thoughts" class="tower">
    <svg viewBox="-19 -19 38 38" aria-hidden="true"><Scout site={:tower}/></svg>
    <p><b>"{session.chosen.rival.title}: "</b><q>{words.rival_remark(@ahead)}</q></p>
    if @peak.dancing > 0 {
      <p class="sum">
        "{@peak.dancing} dancing − {@peak.tiring} to tire + {@peak.joining} to join = {@peak.total()}"
      </p>
    }
  </div>
}
