// One service's health over the time that the chart shows.
import ./lookup_mark { LookupIcon }
import ../rules/lookups { Lookup }
import ../rules/services { Millis }
import ../rules/trend { Spell, Trend, time_kept }

// The chart scrolls a sample at a time, so the latest ticks wait at its right edge until it does.
fn x_on_strip(trend: Trend, time: Millis) -> F64 { min(trend.percent_across(time), 100.0) }

// Trouble is drawn at least this wide, however brief it was. The stylesheet is given this width.
const least_pixels = 3

// The time that those pixels stand for on the smallest phone, where they stand for the most.
const narrowest_strip_pixels = 225
const least_drawn: Millis = time_kept * least_pixels / narrowest_strip_pixels

// Such a spell could be hidden by a neighbor that's drawn wider than it lasted.
fn is_brief(spell: Spell) -> Bool {
  spell.health != :healthy and spell.to - spell.from < 2 * least_drawn
}

// Whether a brief spell is so near one of another kind that the two have to share the strip's
// height.
fn is_crowded(spell: Spell, spells: [Spell]) -> Bool {
  is_brief(spell)
    and spells.any(
      other => is_brief(other)
        and other.health != spell.health
        and (other.from - spell.from).abs() < least_drawn
    )
}

// It fills one row of the chart's grid, with the service's icon and then the strip.
pub view HealthStrip(trend: Trend, lookup: Lookup, now: Millis) {
  live spells = trend.spells(lookup, now)

  <span class="service" data-tip={lookup.title}><LookupIcon lookup={lookup}/></span>
  <div
    class="strip"
    role="group"
    aria-label="{lookup.title} over time"
    style.--least-width="{least_pixels}px"
  >
    for i, spell in @spells key i {
      <span
        class="spell is-{spell.health.name}"
        class.brief={is_brief(spell)}
        class.crowded={is_crowded(spell, @spells)}
        style.left="{x_on_strip(trend, spell.from)}%"
        style.right="{100.0 - x_on_strip(trend, spell.to)}%"
      >
        <span>{spell.health.label}</span>
      </span>
    }
  </div>
}
