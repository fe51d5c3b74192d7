// The rules, as the page explains them.
import widgets/dialog
import widgets/shortcuts
import ../game
import ../keys
import ../rules/bags { Bag }

pub view Help(on.close) {
  <dialog.Dialog class="help" aria-label="How to play" on.close={on.close()}>
    <h2 tabindex="-1" autofocus>"How to play"</h2>
    <p>
      "One of the five bags holds a durian, which is delicious, and banned on this bus. Get off with "
      "it and you win ${Bag.durian.worth} for good. Get caught with it and you lose all your other "
      "shopping. Any other bag adds $1 to $5 to that shopping. The biggest haul after five rides wins."
    </p>
    <h3>"At each stop, everyone moves at once"</h3>
    <dl class="moves">
      <div>
        <dt>"Swap"</dt>
        <dd>
          "Trade bags with anyone. A bag moves once a stop, and the shorter reach comes first."
        </dd>
      </div>
      <div>
        <dt>"Open window"</dt>
        <dd>"Lose three quarters of the smell at your seat. Your bag is there for the taking."</dd>
      </div>
      <div>
        <dt>"Stay put"</dt>
        <dd>"Nobody can take your bag, or plant one on you. But the smell builds up."</dd>
      </div>
    </dl>
    <h3>"The smell is always a swap behind"</h3>
    <p>
      "The durian leaks where it sat before the swaps. Then a gust spreads the smell one seat "
      "forward or back, and it slowly fades. A bag you’ve seen has a sticker until a tunnel."
    </p>
    <h3>"The conductor can’t see into bags"</h3>
    <p>
      "At each stop he halves his suspicion of a seat, adds its smell, and follows the swaps that he "
      "sees. He sees none in a tunnel. At every third stop he searches his top suspect, or the one "
      "further back in a tie. If he finds the durian, the ride is over."
    </p>
    <h3>"Nor can the other passengers"</h3>
    <p>"They go by their noses and by how you act, so they can be bluffed."</p>
    <ul>
      for rival in game.day.players.rivals() {
        <li><b>{rival.label}</b>" {rival.habit}"</li>
      }
    </ul>
    <h3>"Missed a drive?"</h3>
    <p>
      "Press Watch again, or R, to see the latest drive and its search as often as you like. It "
      "changes nothing, and Skip ends it. In your own turn among friends it shows your bag too, so "
      "keep it to yourself."
    </p>
    <h3>"Play with friends, passing one device"</h3>
    <p>
      "Press Players to put up to five people in the seats. At each stop you choose one at a time, "
      "from the front. When the cover has your name, take the device, uncover your turn where nobody "
      "else can see, and make one move. The moves take effect together after the last one."
    </p>
    <p class="more">
      "Everyone can watch the covers, the deal, the drive and the search, which show only what an "
      "onlooker would know. Each move is saved, and a reload comes back to the cover. A day number "
      "gives the same deals however many play. A new day keeps the players, but a link starts a day "
      "alone, and only a day alone can be your best."
    </p>
    <details class="wide-only">
      <summary>"Keys"</summary>
      <shortcuts.Sheet commands={keys.commands}/>
    </details>
    <footer><button class="primary" on.click={on.close()}>"All aboard"</button></footer>
  </dialog.Dialog>
}
