// Wording that several parts of the page share.
import ../../src/challenge { Target }

pub fn name_list(names: [Text]) -> Text {
  last = names.last() else return "nobody"
  if names.size == 1 { last } else { "{names[..names.size - 1].join(", ")} and {last}" }
}

expect name_list(["Bo"]) == "Bo"
expect name_list(["Bo", "Cy"]) == "Bo and Cy"
expect name_list(["Bo", "Cy", "Di"]) == "Bo, Cy and Di"

pub fn target_name(target: Target) -> Text {
  if target is :line(number) { "line {number}" } else { "the near miss" }
}

// What a challenge says is wrong with its target.
pub fn fault(target: Target) -> Text {
  if target == :near_miss { "too far off" } else { "untrue" }
}

// What an upheld challenge cost a riddler, with no full stop. If a near miss was overturned, pass
// what to call it.
pub fn penalty(riddler: Str, points: Int, overturned: Text? = none) -> Text {
  cause = if overturned is some(near_miss) {
    "{near_miss} was ruled too far off"
  } else {
    "A challenge was upheld"
  }

  "{cause}, so {riddler} gets {points} points"
}
