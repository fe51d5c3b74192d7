// Who has the most so far.
import ../game
import ../shown
import ../words

pub view Standings() {
  <section class="panel">
    <h2>"The day’s haul"</h2>
    <Ranking/>
  </section>
}

pub view Ranking() {
  <ol class="ranking">
    for standing in shown.standings {
      <li class.mine={shown.watcher == some(standing.passenger)}>
        <span class="place">"{standing.place}"</span>
        <span class="who">{game.day.players.label(standing.passenger)}</span>
        <small>{words.belongings(standing.haul)}</small>
        <b>"${standing.haul.total()}"</b>
      </li>
    }
  </ol>
}
