// The running totals of a game.
import ./family { Relative, Seat, seat_count, seated, seats }
import ./round { Opening }
import ./scoring { Challenges }
import ./wording

pub type Standings { totals: [Int; seat_count] }

pub fn Standings.new() -> Standings {
  claim every relative: Relative { result.total(relative) == 0 }

  Standings { totals: [0; seat_count] }
}

pub fn Standings.total(self, relative: Relative) -> Int { @totals[Int(relative)] }

pub fn Standings.add_round(edit self, opening: Opening, challenges: Challenges) {
  // Each seat's points go to whoever had that seat in this round.
  claim every seat: Seat {
    relative = seated(opening.testator, seat)
    scoring.points_due(opening, challenges, seat) == @total(relative) - (old self).total(relative)
  }

  for seat in seats {
    @totals[Int(opening.writer(seat))] += scoring.score(opening, challenges, seat).total()
  }
}

pub fn Standings.leaders(self) -> List<Relative> {
  // A relative wins unless another has more points.
  claim every relative: Relative {
    result.has(relative) == not any other: Relative { @total(other) > @total(relative) }
  }

  claim not result.is_empty()

  Relative.all.filter(relative => @totals.all(total => total <= @total(relative)))
}

fn signed(points: Int) -> Text {
  if points > 0 { "+{points}" } else if points < 0 { "{points}" } else { "." }
}

fn row(name: Str, cells: [Text; 6]) -> Text {
  var line = "    {name.pad_end(5)}"
  for at, width in [11, 14, 8, 11, 8, 8] { line.add(cells[at].pad_start(width)) }
  line
}

// Shows the points of the round that was last added, beside the totals.
pub fn Standings.scoreboard(self, opening: Opening, challenges: Challenges) -> Text {
  header = row("", ["heirlooms", "keepsake", "claim", "challenge", "round", "total"])
  rows = seats.map(seat => {
    score = scoring.score(opening, challenges, seat)
    row(opening.writer(seat).title, [
      "{score.heirlooms}",
      "{opening.keepsakes[seat].name} {signed(score.keepsake).pad_start(3)}",
      signed(score.own_claim),
      signed(score.challenge),
      "{score.total()}",
      "{@total(opening.writer(seat))}",
    ])
  })

  "\n{header}\n{rows.join("\n")}"
}

pub fn Standings.summary(self) -> Text {
  "Totals: {Relative.all.map(relative => "{relative.title} {@total(relative)}").join(", ")}."
}

pub fn Standings.finale(self) -> Text {
  winners = @leaders()
  verb = if winners.size == 1 { "wins" } else { "share the win" }
  "\n{wording.names(winners)} {verb}, with {@total(winners[0])} points."
}
