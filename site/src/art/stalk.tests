import ../rules/design { Design }
import ../rules/wall

test "a stalk reaches into its cap, and ends up bowed below the baseline" {
  for mushroom in wall.grow(Design("Ŵow, Mushrooms!")).mushrooms() {
    for time in mushroom.start..mushroom.melted_at() by 400 {
      expect (ribs(mushroom, time)[joints].at - pose.of(mushroom, time).top).length() < 12.0
    }

    expect ribs(mushroom, mushroom.bowed_at()).all(rib => rib.at.y > 110.0)
  }
}
