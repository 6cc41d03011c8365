// The first screen, where the player picks a stadium or a cup.
import icons { Icon }
import widgets/tabs
import ./cup_menu { CupMenu }
import ./cup_records
import ./records
import ./scoreboard { Stars }
import ./session
import ./venues { Venue }

table Mode | title: Str {
  single   | "Single match"
  cup      | "The Cup"
}

var mode: Mode = if cup_records.current.run is none { :single } else { :cup }

pub view Menu(children: view()) {
  <section class="menu">
    <hgroup>
      <h1>"Start the " <em>"Wave"</em></h1>
      <p>
        "Twelve fans, one button and 90 seconds. How many laps can you get out of 3,000 people?"
      </p>
    </hgroup>
    <tabs.Tabs
      id="modes"
      aria-label="What to play"
      items={Mode.all}
      selected={@mode}
      on.select={@mode = value}
    >
      view label(choice) { {choice.title} }
    </tabs.Tabs>
    <tabs.Panel id="modes">
      match @mode {
        :single => <SingleMatch/>
        :cup => <CupMenu/>
      }
    </tabs.Panel>
    <div class="row">children()</div>
  </section>
}

view SingleMatch() {
  live chosen = session.game.venue

  <div class="venues" role="group" aria-label="Stadium">
    for venue in Venue.all {
      <VenueButton venue={venue} is_chosen={venue == @chosen}/>
    }
  </div>
  <p class="blurb">{venues.blurb(@chosen)}</p>
  <button class="primary kick-off" autofocus on.click={session.kick_off(@chosen)}>
    <Icon name={icons.play}/>"Kick off"
  </button>
}

view VenueButton(venue: Venue, is_chosen: Bool) {
  live best = records.best(venue)

  <button
    class="plain venue sky-{venue.name}"
    aria-label={venue.title}
    aria-describedby="best-{venue.name}"
    aria-pressed={is_chosen}
    on.click={if not is_chosen { session.show_menu(venue) }}
  >
    <strong>{venue.title}</strong>
    <small id="best-{venue.name}">
      if @best is some(laps) { {laps.with_noun("lap", "laps")} }
    </small>
    <Stars count={venue.stars(@best else 0)}/>
  </button>
}
