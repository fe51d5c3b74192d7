// What has just happened, what's ahead, and the two moves that aren't swaps.
import icons { Icon }
import ../game
import ../words

pub view Controls() {
  <section class="controls" aria-label="Your move">
    <div class="news" role="status">
      <p class="recap">{words.recap(game.day, game.now)}</p>
      if words.false_alarm(game.day, game.now) is some(search) { <p class="search">{search}</p> }
      if game.can_move {
        <p class="forecast">{words.forecast(game.day.ride.route, game.day.ride.legs.size)}</p>
      }
    </div>
    <MoveButton
      icon={icons.wind}
      label="Open window"
      hint="Airs your seat, but your bag can be taken"
      on.choose={game.play(:window)}
    />
    <MoveButton
      icon={icons.grab}
      label="Stay put"
      hint="Nobody can swap with you"
      on.choose={game.play(:stay)}
    />
  </section>
}

view MoveButton(icon: icons.Drawing, label: Str, hint: Str, on.choose) {
  <button
    class="move"
    aria-label={label}
    aria-description={hint}
    aria-disabled={not game.can_move}
    on.click={on.choose()}
  >
    <strong><Icon name={icon}/>{label}</strong>
    <small>{hint}</small>
  </button>
}
