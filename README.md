# Whose Bag Smells

This is a bluffing game that's played in a browser. Five passengers on a bus hold face-down shopping,
and one bag is a durian, a fruit that's banned for its smell. You try to get off with it, while the
conductor follows his nose. You play against four rivals, or pass one device round up to five people.

    stet run --watch    # serves the game at http://127.0.0.1:8080
    stet release        # writes the site to site/dist

It's written in Stet, whose pages are experimental, and it has only been tried in Chromium.

## Win your first ride

1. Open http://127.0.0.1:8080/?day=23. The page says "You board with the durian ($15)."
2. Press the Swap button under Auntie Mei, and watch the bus drive to the next stop.
3. Do the same at each of the next five stops.

The page then says "You got off with the durian!", and you lead the day with $19.

## How to play

A day is five rides of up to six stops, and the biggest haul wins. At each stop, everyone makes one of
three moves at once.

- **Swap** bags with anyone, by their button, a click on them, or the keys 1 to 5.
- **Open your window** (W) to air your seat, though your bag can then be taken.
- **Stay put** (S), and nobody can swap with you.

The bus then drives to the next stop. "Watch again" (R) repeats a drive, and Skip or Escape ends one
early, even a repeat. After each ride, the chart shows where the durian really went.

## The rules of the game

### On the bus

- **There's exactly one durian,** and one of each other bag. It's confiscated if its seat is searched,
  and carried off if its holder reaches the last stop and isn't searched there. It leaves in no other
  way. Once it has left, the ride is over, and no move changes it.
- **Bags move only by swaps,** and only once a stop. A swap happens only if one side asks for it. It
  fails only if its target stays put, or if one side has another swap that's shorter, or as short and
  nearer the front. Nobody who stays put loses their bag.
- **Smell comes only from seats where the durian has been.** At each stop, it leaks a whiff of 128 at
  the seat that held it before the swaps. Then 3/8 of each whiff stays, 3/8 moves a seat downwind and
  the rest fades. An open window leaves a quarter of the smell at its seat, rounded down, and changes no
  other seat's at that stop. So the seat that leaked reads at least 48, or 12 by an open window.
- **Each ride has two tunnels,** one in its first three drives and one in its last three.
- **The conductor goes by the smell and the visible swaps alone.** At each stop, he halves his suspicion
  of a seat, adds its smell and follows the swaps that he saw, which are none in a tunnel. At the third
  and sixth stops, he searches his top suspect. He doesn't remember what a search found.
- **What a passenger knows is true.** They get the real smell, suspicion and search. They always know
  their own bag, and remember just the others that they could follow.

### The haul

- **Everyone starts with $4 of shopping.** Whoever is caught with the durian loses all their shopping,
  and whoever gets off with it wins $15 for good. Everyone else adds their bag's price to their
  shopping, which is $1 to $5. Boarding the next ride changes no haul, and nobody is ever in debt.
- **The standings list everyone once,** with their own haul and the richest first. Ties share a place.

### What stays hidden

An onlooker, who has no bag, knows the seating, the tunnels, the smell, the open windows, the moves in
the light and what each search found. A passenger also knows the bags that they've held, and what they
felt in a tunnel. That's their own move and swap, who reached for their bag, and whether the bag that
they reached for was held tight. Two rides that agree in all of that *look alike* to that person.

- **Nothing more is given away before a ride's ending.** On two rides that look alike, with the same
  names, that person knows the same things. The same recap, tip, report of a search, figures, cards,
  speech and tunes are chosen for them.
- **Rivals don't cheat.** Given the same random numbers, a rival makes the same move on rides that look
  alike, whatever the day's number is and whatever the players have chosen. Neither the move nor those
  numbers depend on who else is a person.
- **An onlooker's view tells a player nothing that their own doesn't.** Among friends, the tunes tell no
  more than an onlooker knows, whoever has the screen.
- **Choosing later is no help.** Until everyone has chosen, the day looks alike to them all whichever
  move was just made, and the same player is due.
- **No picture or tune gives away what a search finds** before the bag is turned over.

Nothing is hidden from someone who reads the save, or who plays the same day number elsewhere. The page
can't tell who pressed "I'm Ana", so a peek at her turn leaves no trace. A mouse pointer stays where the
last player clicked, which can give their move away.

## The rules of the page

### Playing with friends

- **"Players"** asks for one to five players, their names if there are several, and a day number if you
  want one. The first player takes the place of "You", and the others those of Auntie Mei, Uncle Raj,
  Siti and Mr Tan, in that order. A bad name or number is refused with its reason, and nothing changes.
- **A name** has 1 to 10 characters once it's trimmed, where an accented letter or an emoji is one. It
  can't be "You", another player's name, or the full or short name of a rival who's still aboard.
- **Names are compared** without case, and without the characters that Unicode ignores by default, such
  as a zero-width space. Any run of spaces, of any kind, counts as one, and a name with nothing else is
  blank. Letters that merely look alike, as in "Işık" and "IŞIK", are allowed. A name is kept as it was
  typed, apart from its ends, and a saved day opens even if its names would now be refused.
- **Players choose in turn,** from the front and once a stop, and nobody is skipped. Nothing changes on
  the bus until the last has chosen. Then each move is played for the seat that chose it, and none is
  left over.
- **Each turn is behind a cover,** where no move can be made. Once it's uncovered, the player sees what a
  lone player in that seat would. Neither a double click nor a held key uncovers a turn, or moves in one
  that has just been uncovered. A turn is uncovered in one tab only, so a reload or another tab comes up
  on the cover of whoever is due, with earlier moves kept.
- **The group sees what an onlooker would** on covers and during the deal, the drive and the search. So
  it sees a searched bag until the next tunnel, and no other. Endings and results are for everyone, and
  name the players. Any player's getaway gets the confetti and the fanfare.

### Watching again

- **"Watch again"** plays the latest drive, and its search if it had one. The plates, chart and hauls go
  back with it, and it has sound unless the game is muted. It's offered at every stop after boarding,
  even under a cover, and at a ride's ending, but not during a deal, a drive or a search.
- **It shows what was shown the first time,** except that in a friend's uncovered turn it shows what a
  lone player in that seat would have seen.
- **It never changes the day,** the hauls, the best day or the save, and no move can be made while it
  plays. A finished day stays finished. Afterward the page comes back to the same stop, cover or turn,
  or shows the ending again, with any fanfare.
- **It plays only in the tab where it was pressed,** and a reload or another tab's move ends it.

### New days and links

- **A day number** gives the same deals, tunnels and gusts for any number of players. Saves and links
  name no version of the rules, so old ones have to keep giving the same days.
- **A link** such as `/?day=10` starts that day for a lone player, while any other new day keeps the
  players. If a link's day is blank, isn't a whole number or is too large, the day is left as it was, and
  a notice says so until it's dismissed. Either way, the link leaves the address.
- **The page asks before it gives up an unfinished day.** "Start a new day" asks even if nobody has
  moved, but "Players" and a link don't.
- **Only a day that's played alone can be the best day,** and a linked one counts.

### Saving

The day is saved at every move, and every tab shows the same one. A tab that slept through another's
moves catches up at its next press, in place of acting on it. A move or a best day that's five seconds
old survives a crash of the browser, and is back a moment after the page opens. Some things can still be
lost.

- A crash can take a newer move, one that's made in that first moment, and the last minute's presses of
  Mute.
- The browser may refuse to store anything, or may clear it, as when a private window is closed. If it
  refuses IndexedDB alone, a crash can take a minute of moves.
- A day from a version before saves outlasted a crash is taken over just once, when this version first
  opens. Later moves in a tab that still runs that version are lost.

### Small windows and late taps

In any window that's at least 320 by 550, or at least 568 by 270, the bus, the plates, "Watch again",
Skip and every move, cover or ending button are in view together. A move's button is at least 32 pixels
high. The news may need scrolling, in its own box, unless the window is at least 390 by 844 or 844 by 390.

For half a second after Skip has gone, a tap or a click where it was does nothing, though the keys work.

## What is proved, and what is only tested

`stet prove` proves three things, for every ride.

- The listed rules under "The rules of the game" are proved, apart from the four prices of $1 to $5 and
  the moment at which a searched bag is turned over. The proofs say nothing of a picture or a tune whose
  code crashes.
- The rule "Players choose in turn" is proved.
- It's proved that the code that plays a drive again writes neither the save nor the best day.

Everything else is only tested, by `stet test --scripts`. That includes the rivals' habits, and that
every deal and route comes up. The checks have these limits.

- **The proofs are about the rules, and the page can read the whole day.** So only tests show that it
  hands the rules the move that you pressed, rebuilds the day from the save, shows the right person's
  view, and holds a drive back until it has been acted out. That nothing else gives a secret away is
  tried on a few days that look alike, and on one pair that differs in what a search finds.
- **The tests read back** the words, the gauges, the hauls, the chart, a few of the canvas's pixels and
  the tunes that are sent to the speaker. Nothing checks how the browser plays those.
- **What's in view** is measured in a few hundred windows, with names as wide as ten emoji, at the
  browser's usual size of text. The phones are emulated, and their fonts will differ a little.
- **Crashes** are tested by test/crash.py, which kills a real Chromium. Nothing cuts the power.
- **The page runs as JavaScript,** and Stet 56 miscompiles one kind of comparison (see `evidence` in
  rules/rivals.stet). So page tests replay twenty days beside the native rules. `stet test --js` runs the
  other tests as JavaScript, and isn't part of the gate.

## The code

A "leg" in the code is a "drive" on the page. The paths here are in site/src.

| Where | What's there |
|-|-|
| rules/ | The game and its claims, with no vars or views. hidden.stet has the proofs of secrecy, which words.stet, art/film.stet and art/music.stet carry on to the news, pictures and tunes. |
| game.stet | The day that's being played, which is a seed, the players and a list of moves. |
| playback.stet, shown.stet | The timers that act a drive out, and who is shown how much of the day. |
| saves.stet, links.stet, consent.stet | What the browser keeps, the opening of a link, and the question before a new day. |
| art/ | scene.stet and film.stet work out each frame as plain values, and music.stet its tunes. The other files paint it. |
| views/, words.stet | The markup round the canvas, and its sentences. |
| ../layouts.css | Which layout a window gets, and the names that the other style sheets use for it. |
| testing/ | The page tests' helpers. |

The page uses Stet's look, icons, dialog, toasts, tooltips and shortcuts. It leaves out extra/data_table,
since the standings are a ranked list of five names, with nothing to sort, search or select.
