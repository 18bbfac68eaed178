// How many lines or ways have each standing, and the score that this earns.

// A line or a way has the first of these that applies.
pub type Standing = unreachable | excluded | ran | missed

pub fn Standing.is_scored(self) -> Bool { self is :ran | :missed }

// In tenths of a percent.
pub type Score = Int where 0 <= it <= 1000

pub data Figures { ran: Size, missed: Size, unreachable: Size, excluded: Size }

pub fn figures_of(standings: [Standing]) -> Figures {
  claim result.tally(standings)

  Figures {
    ran: standings.count(standing => standing == :ran),
    missed: standings.count(standing => standing == :missed),
    unreachable: standings.count(standing => standing == :unreachable),
    excluded: standings.count(standing => standing == :excluded),
  }
}

// It's rounded down, so that it's 1000 only if nothing is missed.
pub fn Figures.score(self) -> Score {
  spec scored = @ran + @missed

  claim never panics
  claim scored == 0 or result * scored <= 1000 * @ran < (result + 1) * scored
  claim (result == 1000) == (@missed == 0)

  if @ran + @missed == 0 { 1000 } else { Score(1000 * i128(@ran) / (@ran + @missed)) }
}

pub spec fn Figures.tally(self, standings: [Standing]) -> Bool {
  @ran == standings.count_of(:ran)
    and @missed == standings.count_of(:missed)
    and @unreachable == standings.count_of(:unreachable)
    and @excluded == standings.count_of(:excluded)
}

// The standings are the same, except that some which were missed may have run.
pub spec fn only_more_ran(before: [Standing], after: [Standing]) -> Bool {
  before.size == after.size and every index, standing in before {
    after[index] == standing or (standing == :missed and after[index] == :ran)
  }
}

pub proof fn score_never_falls(
  less: Figures,
  before: [Standing],
  more: Figures,
  after: [Standing],
) {
  require less.tally(before), more.tally(after), only_more_ran(before, after)
  claim less.score() <= more.score()

  prove less.ran <= more.ran and less.ran + less.missed == more.ran + more.missed
}
