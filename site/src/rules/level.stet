// How large and how hard each level's puzzles are.
import json { Json }
import ./gossip { Fact }

// `uncrowned` is how many of the family never reign.
pub table Level | title: Str   | size: Int | uncrowned: Int | max_remarks: Int {
  page          | "Page"       | 5         | 1              | 4
  squire        | "Squire"     | 7         | 2              | 6
  herald        | "Herald"     | 9         | 3              | 8
  chancellor    | "Chancellor" | 11        | 4              | 9
}

pub Level is Json

// How likely the court is to mention a fact, compared with others. Early levels get plain facts
// about close family, and later ones get distant relations and denials. A parent or a birth rank is
// always possible, and any two trees differ in one of those, so the gossip can't run out.
pub fn Level.taste_for(self, fact: Fact) -> F64 {
  weights = match fact {
    :kin_to(_, kinship) => return taste_for_kin(self, kinship.up, kinship.down)
    :elder_sibling_of(_) => [6.0, 4.0, 3.0, 2.0]
    :childless => [6.0, 4.0, 3.0, 3.0]
    :born(_) => [0.5, 2.0, 3.0, 3.0]
    :youngest(_) => [3.0, 6.0, 8.0, 8.0]
    :same_generation_as(_) => [0.0, 0.0, 1.0, 2.0]
    :no_grandchildren | :descended_from(_) => [0.0, 0.0, 0.5, 1.0]
    :not_descended_from(_) | :not_child_of(_) => [0.0, 0.0, 0.0, 0.2]
  }

  weights[Int(self)]
}

fn taste_for_kin(level: Level, up: Int, down: Int) -> F64 {
  weights = match (min(up, down), max(up, down)) {
    (0, 1) => [1.0, 0.3, 0.05, 0.01]  // Parents
    (0, 2) => [6.0, 4.0, 3.0, 2.0]    // Grandparents
    (0, 3) => [0.0, 3.0, 3.0, 2.0]    // Great-grandparents
    (1, 1) => [2.0, 2.0, 1.0, 1.0]    // Siblings
    (1, 2) => [8.0, 6.0, 4.0, 3.0]    // Aunts and uncles
    (1, 3) => [0.0, 8.0, 8.0, 6.0]    // Great-aunts and great-uncles
    (2, 2) => [6.0, 6.0, 5.0, 4.0]    // First cousins
    (3, 3) => [0.0, 0.0, 6.0, 6.0]    // Second cousins
    else => return 0.0
  }

  weights[Int(level)]
}
