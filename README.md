# Whose Bag Smells

A card-passing bluff on a bus, drawn on a canvas. Five passengers hold face-down shopping, and one
bag is a durian. Its smell drifts along the aisle, always a swap behind, and the conductor is
following his nose. You play against four rivals, or up to four friends take their places and you
pass one device round.

    stet run --watch    # serves it at http://127.0.0.1:8080
    stet release        # writes the site to site/dist

It's written in Stet, whose pages are experimental. It has only been tried in Chromium.

## How to play

A day is five rides of up to six stops, and the biggest haul wins. At each stop, everyone moves at
once.

- **Swap** with anyone, by their button, a click on them, or the keys 1 to 5. A bag moves only once
  a stop. Shorter reaches go first, and then those nearer the front.
- **Open your window** (W) to lose three quarters of the smell at your seat. Your bag can be taken.
- **Stay put** (S), and nobody can swap with you.

The conductor searches his top suspect at the third and sixth stops. He follows the swaps that he
sees, and he sees none in a tunnel. He doesn't remember a search. Getting off with the durian wins
$15 for good. Being caught with it ends the ride and costs all your other shopping, which starts at
$4. Any other bag adds $1 to $5 to that shopping. After each ride, the chart shows where the durian
really went.

Skip or Escape ends a drive early. For half a second after Skip has gone, a tap or a click where it was
does nothing, though the keys work.

The day is saved at every move, and every tab shows the same one. A tab that slept through another's
moves catches up at its next press, in place of acting on it. A link such as `/?day=10` starts that
day's deals, and asks first if that would give up the moves of an unfinished day. A linked day that's
played alone counts as a best day. Saves and links name no version of the rules, so old ones have to
keep their days.

If a link's day is blank, isn't a whole number or is too large to be a day's, the page says that it
couldn't be read, until that's dismissed. The day is left as it was, and the link leaves the address.

A move or a best day that's five seconds old survives a crash of the browser, and is back a moment
after the page opens. These can still be lost:

- In a crash, a newer move, or one that's made in that moment, and the last minute's presses of Mute.
- Anything that the browser won't store, or that it clears, as when a private window is closed. If it
  refuses IndexedDB alone, a crash can take a minute of moves.
- Moves in a tab that still runs a version from before saves outlasted a crash. That version's day is
  taken over just once, when this one first opens.

In any window that's at least 320 by 550, or at least 568 by 270, the bus, the plates, "Watch again",
Skip and every move, cover or ending button are in view together. A move's button is at least 32 pixels
high. The news may need scrolling, in its own box, unless the window is at least 390 by 844 or 844 by 390.

### Watching again

- **"Watch again"** (R) plays the latest drive again, and its search if it had one. The plates, chart
  and hauls go back with it, and it has sound unless the game is muted. It's there at every stop after
  boarding, under a cover too, and at a ride's ending, but not during a deal, a drive or a search.
- **It shows what was shown the first time.** In a friend's uncovered turn, though, it shows what a lone
  player in that seat would have seen. Its sound is still the group's, since the whole room can hear it.
- **No move can be made while it plays.** Skip or Escape ends it early. The page then comes back to the
  same stop, cover or uncovered turn, or shows the ending as it did the first time, with any fanfare.
- **It never changes the day,** the hauls, the best day or the save, however often it's watched. A
  finished day stays finished, so starting another meanwhile doesn't ask first.
- **It plays only in the tab where it was pressed,** and a reload or another tab's move ends it.

### With friends

- **"Players"** asks for one to five players, their names if there are several, and a day number if
  you want one. It asks before giving up the moves of an unfinished day, and not if nobody has moved.
  The first player takes the place of "You", and the others those of Auntie Mei, Uncle Raj, Siti and
  Mr Tan, in that order.
- **A name** has 1 to 10 characters once it's trimmed, where an accented letter or an emoji is one.
  Ignoring case, it can't be "You", another player's name, or the full or short name of a rival who's
  still aboard. A bad name or number is refused with its reason, and nothing changes.
- **Names are compared** without the characters that Unicode ignores by default, such as a zero-width
  space, and any run of spaces, of any kind, counts as one. A name that has nothing else is blank.
  Letters that merely look alike, as in "Işık" and "IŞIK", are allowed. A name is kept as it was typed,
  apart from its ends, and a saved day opens even if its names would now be refused.
- **Players choose one at a time,** from the front. Each turn is behind a cover, where no move can be
  made. Once it's uncovered, the player sees what a lone player in that seat would, and makes one
  move. The moves take effect together after the last one. Neither a double click nor a held key
  uncovers a turn, or moves in one that has just been uncovered.
- **Covers, the deal, the drive and the search** show and play only what an onlooker with no bag
  would know. That's the smell, the suspicion, open windows, moves in the light, and a searched bag
  until a tunnel. A drive that's watched again in an uncovered turn shows more, but plays no more. So
  until a ride ends, nobody learns more than a lone player in their seat could.
- **Endings and results** are for everyone, and name the players. Any player's getaway gets the
  confetti and the fanfare.
- **A day number** gives the same deals, tunnels and gusts for any number of players, and a rival
  chooses in the same way whoever else is a person.
- **A reload or another tab** comes up on the cover of whoever is due, with earlier moves kept. A turn
  is uncovered only in the tab where that was pressed.
- **A new day keeps the players,** unless it's from a link, which has no names and is played alone. A
  day with friends never counts as a best day.

## The rules that it keeps

These are proved for every ride, by the claims in site/src/rules unless another file is named. The
proofs are about the game's rules. That the page hands them the move that you pressed, rebuilds the
day from the save and shows the right answer is only tested.

- **There's exactly one durian until it's confiscated or carried off,** and none after that. Each of
  the other four bags is there once too. Bags move only by swaps. The durian is confiscated if its
  seat is searched, and carried off if its holder reaches the last stop and isn't searched there. It
  leaves in no other way, and no move changes a ride after that.
- **Smell comes only from seats where the durian has been.** At each stop it leaks a whiff of 128 at
  the seat that held it before the swaps. Then 3/8 of each whiff stays, 3/8 moves a seat downwind and
  the rest fades. An open window leaves a quarter of the smell at its seat, rounded down, and changes
  no other seat's at that stop. So the seat that leaked always reads at least 48, or 12 by an open
  window.
- **The conductor chooses from the smell and the visible swaps alone.** At each stop he halves his
  suspicion of a seat, adds its smell and follows the swaps that he saw. At the third and sixth stops
  he searches his top suspect. What's in the bags makes no other difference, even once he has searched
  one.
- **Each ride has one tunnel in its first three drives,** and one in its last three.
- **Nobody who stays put loses their bag,** and no swap happens unless one side asked for it. A swap
  fails only if its target stays put, or one side has another that's shorter, or as short and nearer
  the front.
- **What a passenger knows is true.** They get the real smell, suspicion and search. They always know
  their own bag, remember just the others that they could follow, and are never wrong about one.
- **The durian's holder gets the fine or the prize.** When a ride ends, they lose all their shopping if
  they were searched, and otherwise get $15 for good. Everyone else adds the price of their own bag,
  though those four prices are only tested. Boarding the next ride changes nobody's haul, and nobody is
  ever in debt.
- **The standings list everyone once,** with their own haul and the richest first. Ties share a place.
- **Players are asked from the front, once a stop, and nobody is skipped.** A move changes nothing on
  the bus until the last player has chosen. Then each is played for the seat that chose it, and none
  is left over for the next stop.
- **Watching again never changes the day.** Only part of this is proved: the code that plays the drive
  again writes neither the save nor the best day (game.stet). It's only tested that no move is made or
  lost meanwhile, that the rest of the page saves nothing, and that you come back to the same place.

### What stays hidden

These proofs take any two rides that *look alike* to someone, and show that the game treats that person
the same in both. So it gives away nothing more.

- To an onlooker, two rides look alike if they have the same seating, tunnels, smell, open windows and
  moves in the light, and each search found the same bag.
- To a passenger, they must also agree in the bags that the passenger held, and in what they felt in
  each tunnel. That's their own move and swap, who reached for their bag, and whether the bag that they
  reached for was held tight.

For any two such rides, it's proved that:

- **That person knows the same things** (rules/hidden.stet).
- **Rivals don't cheat.** Given the same random numbers, a rival makes the same move, whatever the day's
  number is, whoever else is a person and whatever the players have chosen. Those random numbers don't
  depend on who is playing (rules/day.stet).
- **The news is the same,** given the same names. That's the recap, the tip and the report of a search
  (words.stet).
- **The same figures, cards, speech and tunes are chosen,** until the ending is shown (art/film.stet and
  art/music.stet). Among friends, the tunes tell no more than an onlooker knows, whoever has the screen.

It's also proved that:

- **The group's view tells a player nothing that their own turn doesn't** (rules/day.stet).
- **Choosing later is no help.** While someone has still to choose, the day looks alike to everyone
  whichever move was just made, and the same player is due (rules/day.stet).
- **No picture or tune gives away what a search finds,** until the bag is turned over. When that happens
  is only tested.

The proofs stop there, and say nothing of a picture or tune whose code crashes. The page itself can read
the whole day, so three things are only tested:

- It shows the group an onlooker's view, and a player's view only in their uncovered turn.
- It holds back what happened on a drive until that has been acted out.
- Nothing else on it gives a secret away. That's tried on a few days that look alike, alone and with
  friends, and on one pair that differs in what a search finds.

Nothing is hidden from a player who reads the save, which has the seed and every move, or who knows
the day's number and plays it elsewhere. Nor can the page tell who pressed "I'm Ana", so a peek behind
another's cover leaves no trace. A mouse pointer stays where the last player clicked, which can give
their move away.

### What's only tested

- That every deal and route comes up, and the rivals' habits.
- That a seed and the same moves keep giving the same day, which saves and links rely on.
- That the deals, tunnels and gusts are the same for any number of players.
- Which names and day numbers are refused, and that a day with friends is never a best day.
- When "Watch again" is offered, what it shows, and that the day goes on as it would have.
- Saving, links and two tabs, the keys, double clicks, late taps on Skip, and what the page says and
  draws. Page tests read back the gauges, the hauls, the chart and a few of the canvas's pixels.
- What's in view. That's measured in a few hundred windows, with names as wide as ten emoji, at the
  browser's usual size of text. The phones are emulated, and their fonts will differ a little.
- That moves and a best day survive a crash. test/crash.py kills a real Chromium, but nothing cuts the
  power.
- That the page's JavaScript does what the source says. Stet 56 miscompiles one kind of comparison
  (see `evidence` in rules/rivals.stet), so page tests replay twenty days beside the native rules.
  `stet test --js` runs the other tests as JavaScript, and isn't part of the gate.

Tests check which tune goes with what, and which ones the page sends to its speaker. Nothing checks
how the browser plays them.

## The code

| In site/src | What's there |
|-|-|
| rules/ | The game, with no vars or views. A rival is handed its own sightings, and never the ride. |
| rules/hidden.stet, rules/proofs/ | Proofs, which never run. |
| game.stet | The state, which is a seed, the players and a list of moves, and who is being shown how much of it. |
| art/ | scene.stet and film.stet work out each frame as plain values, and music.stet its tunes. The others paint it. |
| views/, words.stet | The markup round the canvas, and its sentences. |

The page uses Stet's look, icons, dialog, toasts, tooltips and shortcuts. It leaves out extra/data_table,
since the standings are a ranked list of five names, with nothing to sort, search or select.
