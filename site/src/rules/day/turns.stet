// Whose turn it is, and what their move does.
part of day

// The seat of the player who is to choose next.
pub fn Day.turn(self) -> Seat {
  claim @is_player_in(result)
  claim every seat in 0..result { @is_player_in(seat) == (@chosen[seat] is not none) }
  claim @chosen[result] is none
  claim never panics

  @first_to_choose(@chosen) else panic("the bus leaves once everyone has chosen")
}

fn Day.first_to_choose(self, chosen: Choices) -> Seat? {
  seats.first_where(seat => @is_player_in(seat) and chosen[seat] is none)
}

// Takes the move of the player whose turn it is. After the last player's, it plays the leg. The
// rivals choose without knowing any player's move.
pub fn Day.play(edit self, move: Move) {
  spec mover = old @turn()
  spec is_last = every seat in mover + 1..seat_count { not (old self).is_player_in(seat) }
  claim @ride.route == old @ride.route and @players == old @players
  claim @seed == old @seed and @ride_number == old @ride_number and @earlier == old @earlier
  claim if not old @is_riding() { identical(self, old self) }

  // Until the last player has chosen, a move is only put by, and the turn passes to the next player
  // back.
  claim if old @is_riding() and not is_last {
    identical(@ride, old @ride)
      and @turn() > mover
      and (every seat in mover + 1..@turn() { not @is_player_in(seat) })
      and every seat in seats {
        @chosen[seat] == if seat == mover { some(move) } else { (old @chosen)[seat] }
      }
  }

  // Then each move is played for the seat that chose it, and none is left for the next leg.
  claim if old @is_riding() and is_last {
    @ride.legs == old @ride.legs + [@ride.latest()]
      and @chosen == no_choices
      and every seat in seats {
        made = @ride.latest().moves[seat]
        if seat == mover {
          made == move
        } else if @is_player_in(seat) {
          some(made) == (old @chosen)[seat]
        } else {
          made == (old self).rival_move(seat, (old self).rival_dice(seat))
        }
      }
  }

  if not @is_riding() { return }
  var chosen = @chosen
  chosen[@turn()] = move
  if @first_to_choose(chosen) is not none {
    @chosen = chosen
    return
  }

  var rng = dice(@seed, @ride_number, @ride.legs.size)
  gust = draw_gust(edit rng)
  moves = by_seat(seat => chosen[seat] else @rival_move(seat, @rival_dice(seat)))
  @chosen = no_choices
  @ride.advance(moves, gust)
}

internal fn Day.rival_move(self, seat: Seat, rolls: random.Rng) -> Move {
  var rng = copy rolls
  rival = @passenger_in(seat)
  rivals.choose(rival, seat, @seen_by(rival), @ride.route, edit rng)
}
