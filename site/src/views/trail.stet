// The evidence so far, with a row for each leg and a thread for each bag. Once the ride is over, it
// also shows the swaps that the tunnels hid, and the way that the durian really went.
import unicode
import ../game
import ../rules/route { ends_in_check, stop_names }
import ../rules/seats { Seat, seats }
import ../rules/sightings { Sighting }
import ../shown

const top = 18
const row_height = 52

// Down a row, the smell comes first, then the swaps and then the search, as they do on the bus.
const smell_y = 15
const swap_y = 26

fn column_x(seat: Seat) -> Int { 106 + 36 * seat }

fn row_y(leg: Int) -> Int { top + row_height * leg }

// A bag's way down one row.
fn thread(leg: Int, from: Seat, to: Seat) -> Text {
  (start, end) = (row_y(leg) + swap_y, row_y(leg + 1))
  middle = (start + end) / 2
  "M{column_x(from)} {row_y(leg)} V{start} C{column_x(from)} {middle} {column_x(to)} {middle} {column_x(to)} {end}"
}

pub view Trail() {
  // A column has room for a short name. If a player's is longer, they all slant up to the left.
  live widest = game.day.players.names.map(name => unicode.display_width(name)).max() else 0
  live is_slanted = @widest > 3
  live headroom = if @is_slanted { 6 * @widest } else { 0 }

  <section class="panel">
    <h2>
      if game.is_ride_over { "Where it really went" } else { "The smell so far" }
    </h2>
    <svg
      class="trail"
      viewBox="0 {-@headroom} 270 {row_y(stop_names.size) + 9 + @headroom}"
      role="img"
      aria-label="The smell at each seat and the swaps, stop by stop"
    >
      for seat in seats {
        <text class="name" class.slanted={@is_slanted} x={column_x(seat)} y="12">
          {game.day.players.nickname(game.day.passenger_in(seat))}
        </text>
      }
      for leg in 0..stop_names.size { <Stop leg={leg}/> }
      for seen in shown.so_far key seen.number { <Evidence seen={seen}/> }
      if game.is_ride_over { <Truth/> }
      for seen in shown.so_far key seen.number {
        if seen.searched is some(seat) {
          <g class="search" transform="translate({column_x(seat)} {row_y(seen.number + 1) - 2})">
            <circle r="6"/>
            <path d="M5 5 l5 4"/>
          </g>
        }
      }
    </svg>
    <Legend/>
  </section>
}

view Stop(leg: Int) {
  live is_dark = game.day.ride.route.is_dark(leg)
  live is_next = not game.is_ride_over and leg == shown.now.number + 1

  <g
    class="stop"
    class.tunnel={@is_dark}
    class.next={@is_next}
    transform="translate(0 {row_y(leg)})"
  >
    <rect x="1" y="1" width="268" height={row_height - 2} rx="8"/>
    <text x="8" y="17">{stop_names[leg]}</text>
    if @is_dark { <text class="note" x="8" y="31">"via tunnel"</text> }
    if ends_in_check(leg) {
      <text class="note check" x="8" y={if @is_dark { 44 } else { 31 }}>
        "bag check"
      </text>
    }
  </g>
}

view Evidence(seen: Sighting) {
  <g class="evidence">
    for seat in seats {
      partner = seen.partners[seat]
      <path
        class={if partner == seat { "kept" } else { "swap" }}
        d={thread(seen.number, seat, partner)}
      />
    }
    for seat in seats {
      (x, y) = (column_x(seat), row_y(seen.number) + smell_y)
      <circle class="whiff" cx={x} cy={y} r={(1.2 * F64(seen.smell[seat]).sqrt()).to_fixed(1)}/>
      if seen.moves[seat] == :window {
        <rect class="aired" x={x - 10} y={y - 10} width="20" height="20" rx="3"/>
      }
    }
  </g>
}

view Truth() {
  for number, leg in game.day.ride.legs key number {
    for seat in seats {
      if leg.partners[seat] != shown.sightings[number].partners[seat] {
        <path class="swap unseen" d={thread(number, seat, leg.partners[seat])}/>
      }
    }
    holder = leg.deal.durian_seat()
    <path class="durian" d={thread(number, leg.partners[holder], holder)}/>
  }
}

view Legend() {
  <ul class="legend">
    <li><svg viewBox="-8 -8 16 16"><circle class="whiff" r="7"/></svg>"smell"</li>
    <li>
      <svg viewBox="-8 -8 16 16">
        <rect class="aired" x="-6" y="-6" width="12" height="12" rx="2"/>
      </svg>
      "window"
    </li>
    <li><svg viewBox="-8 -8 16 16"><path class="swap" d="M-6 -6 L6 6 M6 -6 L-6 6"/></svg>"swap"</li>
    <li>
      <svg viewBox="-8 -8 16 16" class="search">
        <circle cx="-1" cy="-1" r="5"/><path d="M3 3 l4 4"/>
      </svg>
      "search"
    </li>
    if game.is_ride_over {
      <li><svg viewBox="-8 -8 16 16"><path class="durian" d="M-6 0 H6"/></svg>"the durian"</li>
      <li>
        <svg viewBox="-8 -8 16 16"><path class="swap unseen" d="M-7 0 H8"/></svg>
        if game.is_alone { "a swap you missed" } else { "a swap in the dark" }
      </li>
    }
  </ul>
}
