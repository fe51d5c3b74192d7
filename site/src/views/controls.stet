// What has just happened, what's ahead, and the two moves that aren't swaps. Between friends'
// turns, the cover takes their place.
import icons { Icon }
import ../game
import ../playback
import ../rules/route { ends_in_check }
import ../shown
import ../words
import ./skip { Skip }

live next_player = game.day.name_in(game.day.turn())

// No move's button is drawn for the group, since the focus or a highlight would stay on the last
// one that was pressed.
pub view Controls() {
  // The next cover or turn is read from its top, however far the last one was scrolled.
  task rewind_news {
    restart on shown.watcher

    Window.scroll("news", 0, 0)
  }

  <section
    class="panel controls"
    class.shared={shown.watcher is none}
    class.cover={game.is_covered}
    aria-label={if shown.watcher is none { "For everyone" } else { "Your move" }}
  >
    <div class="news">
      <div id="news" role="status"><News/></div>
      if playback.is_acting_out { <Skip/> }
      if game.is_covered {
        <button class="uncover" autofocus on.click={game.uncover()}>"I'm {@next_player}"</button>
      }
    </div>
    if shown.watcher is not none {
      <MoveButton
        icon={icons.wind}
        label="Open window"
        hint="Airs your seat, but your bag can be taken"
        on.choose={game.play(:window)}
      />
      <MoveButton
        icon={icons.grab}
        label="Stay put"
        hint="Nobody can swap with you"
        on.choose={game.play(:stay)}
      />
    }
  </section>
}

view News() {
  live route = game.day.ride.route
  live next_leg = shown.now.number + 1

  if playback.act == :driving {
    <p class="recap">{words.under_way(@route, @next_leg)}</p>
  } else if game.is_covered {
    <h2>"Pass to {@next_player}"</h2>
  } else {
    <p class="recap">{words.recap(game.day, shown.now)}</p>
  }

  if playback.act == :searching { <p>"Bag check!"</p> }
  if words.false_alarm(game.day, shown.now) is some(search) and playback.act == :waiting {
    <p>{search}</p>
  }
  if not playback.is_acting_out {
    if words.tip(game.day, shown.now) is some(tip) { <p class="tip">{tip}</p> }
    <p class="forecast" class.urgent={ends_in_check(@next_leg) or @route.is_dark(@next_leg)}>
      {words.forecast(@route, @next_leg)}
    </p>
  }
}

view MoveButton(icon: icons.Drawing, label: Str, hint: Str, on.choose) {
  <button
    class="move"
    aria-label={label}
    aria-description={hint}
    aria-disabled={not game.can_move}
    on.click={on.choose()}
  >
    <strong><Icon name={icon}/>{label}</strong>
    <small>{hint}</small>
  </button>
}
