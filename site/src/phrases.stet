// Puts lists and numbers into words.

pub fn name_list(names: [Text]) -> Text {
  last = names.last() else return "nobody"
  if names.size == 1 { last } else { "{names[..names.size - 1].join(", ")} and {last}" }
}

expect name_list(["Bo"]) == "Bo"
expect name_list(["Bo", "Cy"]) == "Bo and Cy"
expect name_list(["Bo", "Cy", "Di"]) == "Bo, Cy and Di"
