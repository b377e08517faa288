import ./arranging { moved }
import ./precedence { Pick, Side, levels_from, levels_picked }

test "a revision's new operators go where the saved table has them, unless it's rearranged" {
  saved = levels_from("right ^; left * /; left +")
  listed: List<Text> = ["+", "*", "/", "^", "??", "|>"]
  for (held, shown) in [
    ("right ^; left * /; left +; left ??", "right ^; left * /; left +; left ?? |>"),
    ("left * /; left +", "right ^; left * /; left +; left ?? |>"),
    ("right ^; left / *; left +", "right ^; left / *; left +; left ?? |>"),
    ("right ^; left * /; left +; right ??", "right ^; left * /; left +; right ??; left |>"),
    ("right ^; left * /; left + ??", "right ^; left * /; left + ??; left |>"),
  ] {
    expect Drafting { held: levels_from(held), saved, listed }.shown() == levels_from(shown)
  }
}

test "with no change to the operators, a revision shows each move just as it was made" (
  saved_picks: List<(List<Pick>, Side)>,
  moves: List<(Pick, u8)>,
) {
  listed: List<Text> = ["+", "*", "^", "new", "newer", "??"]
  saved = levels_picked(saved_picks)
  var drafting = Drafting { held: saved, saved, listed }
  for (pick, slot) in moves {
    shown = drafting.shown()
    wanted = moved(shown, listed[pick], Int(slot) % (2 * shown.size + 1))
    drafting.held = drafting.held_after(wanted)
    expect drafting.shown() == wanted
  }
}
