import ../rules/design { Design }

fn crowd() -> wall.Wall { wall.grow(Design("Ŵow, my 8 quick jinxed Mushrooms!")) }

test "a cap's area is in proportion to its ink, and its lip stays above its hollow" {
  for mushroom in crowd().mushrooms() {
    for time in mushroom.start - 100..mushroom.bowed_at() by 150 {
      pose = of(mushroom, time)
      area = pose.cap.outline().area() * pose.scale * pose.scale
      expect area.is_near(F64(mushroom.in_cap(time)) * 0.3375, 0.001)
      expect pose.lip.x.is_near(mushroom.hollow.landing().x, 0.001)
      expect pose.lip.y < mushroom.hollow.landing().y - 15.0
    }
  }
}
