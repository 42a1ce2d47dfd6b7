// What the abbot calls a scribe, by the gold on a leaf.
import ./chronicle { Chapter }

pub table Rank | title: Str {
  idler        | "Idle scribe"
  doodler      | "Doodler"
  limner       | "Limner"
  master       | "Master Illuminator"
}

// The gold for each rank. The highest can be reached on every leaf without the cat's help.
table thresholds(chapter: Chapter) -> List<Int> {
  :founding => [0, 8, 16, 25]
  :war      => [0, 10, 20, 31]
  :damp     => [0, 12, 24, 37]
  :garden   => [0, 10, 20, 31]
  :cat      => [0, 10, 19, 28]
}

pub fn Rank.needs(self, chapter: Chapter) -> Int { thresholds(chapter)[Int(self)] }

pub fn Rank.next(self) -> Rank? { Rank.all.get(Int(self) + 1) }

pub fn rank_for(chapter: Chapter, leaves: Int) -> Rank {
  // A scribe holds every rank whose gold is on the leaf, and no other.
  claim every rank: Rank {
    (Int(rank) <= Int(result)) == (rank == :idler or rank.needs(chapter) <= leaves)
  }

  Rank.all.last_where(rank => rank.needs(chapter) <= leaves) else :idler
}
