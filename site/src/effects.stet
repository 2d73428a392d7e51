// Makes a pop or a win seen and heard. Times are in seconds, on the frames' clock.
import ./art/bursts { Burst, burst_seconds }
import ./physics/air { outside }
import ./physics/soap { News }
import ./sound

pub var recent_pops = List<Burst>()

// When the last game was won.
pub var won_at = 0.0

pub fn announce(news: News, now: F64) {
  if news.has_stuck { sound.stick() }
  for pop in news.pops {
    if pop.kept == outside { sound.escape() } else { sound.join(pop.kept_puffs + pop.gone_puffs) }
    @recent_pops.retain(burst => now - burst.began < burst_seconds)
    @recent_pops.push(Burst { pop, began: now })
  }
}

pub fn celebrate(now: F64) {
  @won_at = now
  sound.win()
}

pub fn clear_pops() { @recent_pops.clear() }
