# Whose Bag Smells

A card-passing bluff on a bus, drawn on a canvas. Five passengers hold face-down shopping, and one
bag is a durian. Its smell drifts along the aisle, always a swap behind, and the conductor is
following his nose. You play against four rivals.

    stet run --watch    # serves it at http://127.0.0.1:8080
    stet release        # writes the site to site/dist

It's written in Stet, whose pages are experimental. It has only been tried in Chromium.

## How to play

A day is five rides of up to six stops, and the biggest haul wins. At each stop, everyone moves at
once.

- **Swap** with anyone, by their button, a click on them, or the keys 1 to 5. A bag moves only once
  a stop. Shorter reaches go first, and then those nearer the front.
- **Open your window** (W) to lose three quarters of the smell at your seat. Your bag can be taken.
- **Stay put** (S), and nobody can swap with you.

The conductor searches his top suspect at the third and sixth stops. He follows the swaps that he
sees, and he sees none in a tunnel. Getting off with the durian wins $15 for good. Being caught with
it ends the ride and costs all your other shopping, which starts at $4. Any other bag adds $1 to $5
to that shopping. After each ride, the chart shows where the durian really went.

Escape skips an animation. The day is saved at every move. A link such as `/?day=10` starts that
day's deals, in place of the day that was being played.

## The rules that it keeps

These are proved for every ride, by the claims in site/src/rules.

- **There's exactly one durian until it's confiscated or carried off,** and none after that. Bags
  move only by swaps. It's confiscated just when its seat is searched, and carried off just when its
  holder reaches the last stop and isn't searched there. No move changes a ride after that.
- **Smell comes only from seats where the durian has been.** The smell at a seat is the sum of the
  whiffs there. Each whiff began at the seat that held the durian before that stop's swaps, has
  spread by at most a seat a stop, and never holds more than leaked. How much drifts, fades and goes
  out of a window is only tested, against a plain model.
- **The conductor chooses from the smell and the visible swaps alone.** His suspicion is a fixed
  formula of those two, and he searches the seat where it's highest. He doesn't even use what he
  found in an earlier search. Which stops have a check or a tunnel is only tested.
- Nobody who stays put loses their bag, and no swap happens unless one side asked for it. A swap
  fails only if its target stays put, or one side has another that's no further to reach.
- A passenger always knows their own bag, and is never wrong about one that they remember.
- The scoring function takes shopping only from whoever is caught, takes all of it, and gives a
  durian to whoever carries it off. Boarding the next ride changes nobody's haul. The prices, the
  ranking and giving each passenger their own seat's result are only tested.

The rest is only tested: that tunnels hide swaps from you and the rivals, the rivals' habits, saving
and two tabs, the keys, and what the page says and draws. Page tests read back the gauges, the
hauls, the chart and a few of the canvas's pixels. Nothing checks how the sound sounds.

## The code

| In site/src | What's there |
|-|-|
| rules/ | The game, with no vars or views. A rival is handed its own sightings, and never the ride. |
| game.stet | The state, which is a seed and a list of moves, and what the player has been shown of it. |
| art/ | scene.stet and film.stet work out each frame as plain values, and the others paint it. |
| views/, words.stet | The markup round the canvas, and its sentences. |

The page uses Stet's look, icons, dialog, tooltips and shortcuts. It leaves out extra/data_table,
since the standings are a ranked list of five names, with nothing to sort, search or select.
