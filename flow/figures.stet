// How many lines or ways have each standing, and the score that this earns.

// A line or a way has the first of these that applies.
pub type Standing = unreachable | excluded | ran | missed

pub fn Standing.is_scored(self) -> Bool { self is :ran | :missed }

// In tenths of a percent.
pub type Score = Int where 0 <= it <= 1000

pub data Figures { ran: Size, missed: Size, unreachable: Size, excluded: Size }

pub fn figures_of(standings: [Standing]) -> Figures {
  Figures {
    ran: standings.count(standing => standing == :ran),
    missed: standings.count(standing => standing == :missed),
    unreachable: standings.count(standing => standing == :unreachable),
    excluded: standings.count(standing => standing == :excluded),
  }
}

// It's rounded down, so that it's 1000 only if nothing is missed.
pub fn Figures.score(self) -> Score {
  if @ran + @missed == 0 { 1000 } else { Score(1000 * i128(@ran) / (@ran + @missed)) }
}
