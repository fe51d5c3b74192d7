// The rules, for the player.
import widgets/dialog
import widgets/shortcuts
import ../keys
import ../rules/bags { Bag }
import ../rules/passengers { Passenger }

pub view Help(on.close) {
  <dialog.Dialog class="help" aria-label="How to play" on.close={on.close()}>
    <h2 tabindex="-1" autofocus>"How to play"</h2>
    <p>
      "One of the five bags holds a durian, which is delicious, and banned on this bus. Get off with "
      "it and you win ${Bag.durian.worth} for good. Get caught with it and you lose all your other "
      "shopping. Any other bag adds $1 to $5 to that shopping. The biggest haul after five rides wins."
    </p>
    <h3>"At each stop, everyone moves at once"</h3>
    <dl class="moves">
      <div>
        <dt>"Swap"</dt>
        <dd>
          "Trade bags with anyone. A bag moves once a stop, and the shorter reach comes first."
        </dd>
      </div>
      <div>
        <dt>"Open window"</dt>
        <dd>"Lose three quarters of the smell at your seat. Your bag is there for the taking."</dd>
      </div>
      <div>
        <dt>"Stay put"</dt>
        <dd>"Nobody can take your bag, or plant one on you. But the smell builds up."</dd>
      </div>
    </dl>
    <h3>"The smell is always a swap behind"</h3>
    <p>
      "The durian leaks where it sat before the swaps. Then a gust spreads the smell one seat "
      "forward or back, and it slowly fades. A bag you’ve seen has a sticker until a tunnel."
    </p>
    <h3>"The conductor can’t see into bags"</h3>
    <p>
      "At each stop he halves his suspicion of a seat, adds its smell, and follows the swaps that he "
      "sees. He sees none in a tunnel. At every third stop he searches his top suspect, or the one "
      "further back in a tie. If he finds the durian, the ride is over."
    </p>
    <h3>"Nor can the other passengers"</h3>
    <p>"They go by their noses and by how you act, so they can be bluffed."</p>
    <ul>
      for rival in Passenger.all.filter(it => it != :you) {
        <li><b>{rival.label}</b>" {rival.habit}"</li>
      }
    </ul>
    <details class="wide-only">
      <summary>"Keys"</summary>
      <shortcuts.Sheet commands={keys.commands}/>
    </details>
    <footer><button class="primary" on.click={on.close()}>"All aboard"</button></footer>
  </dialog.Dialog>
}
