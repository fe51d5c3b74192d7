// What has just happened, what's ahead, and the two moves that aren't swaps.
import icons { Icon }
import ../game
import ../rules/route { ends_in_check }
import ../words

pub view Controls() {
  <section class="panel controls" aria-label="Your move">
    <div class="news">
      <div role="status"><News/></div>
      if game.is_acting_out {
        <button class="small" on.click={game.skip()}>
          <Icon name={icons.fast_forward}/>"Skip"
        </button>
      }
    </div>
    <MoveButton
      icon={icons.wind}
      label="Open window"
      hint="Airs your seat, but your bag can be taken"
      on.choose={game.play(:window)}
    />
    <MoveButton
      icon={icons.grab}
      label="Stay put"
      hint="Nobody can swap with you"
      on.choose={game.play(:stay)}
    />
  </section>
}

view News() {
  live route = game.day.ride.route
  live next_leg = game.now.number + 1

  if game.act == :driving {
    <p class="recap">{words.under_way(@route, @next_leg)}</p>
  } else {
    <p class="recap">{words.recap(game.day, game.now)}</p>
  }

  if game.act == :searching { <p>"Bag check!"</p> }
  if words.false_alarm(game.day, game.now) is some(search) and game.can_move { <p>{search}</p> }
  if not game.is_acting_out {
    if words.tip(game.day, game.now) is some(tip) { <p class="tip">{tip}</p> }
    <p class="forecast" class.urgent={ends_in_check(@next_leg) or @route.is_dark(@next_leg)}>
      {words.forecast(@route, @next_leg)}
    </p>
  }
}

view MoveButton(icon: icons.Drawing, label: Str, hint: Str, on.choose) {
  <button
    class="move"
    aria-label={label}
    aria-description={hint}
    aria-disabled={not game.can_move}
    on.click={on.choose()}
  >
    <strong><Icon name={icon}/>{label}</strong>
    <small>{hint}</small>
  </button>
}
