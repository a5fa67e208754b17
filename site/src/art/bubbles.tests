import ../rules/clock { Tick }
import ../rules/clues { Clue }
import ../rules/evening { EveningNumber }

test "in a close-up, what's said in view of the King is in sight, and no bubble covers another" (
  number: EveningNumber,
  first_ploy_at: Tick,
) {
  var evening = Evening(number)
  while not evening.is_over() {
    // One ploy after another makes the largest crowds.
    if evening.now >= first_ploy_at {
      for ploy in Clue.all { evening.try_ploy(ploy) }
    }

    bubbles = bubbles_in(evening, true)
    centers = centers_of(bubbles)
    for i, bubble in bubbles {
      half = bubble.width() / 2
      expect not (380 < bubble.speaker.x < 1020) or 356 + half <= centers[i] <= 1044 - half
      expect bubble.lines.join(" ") == bubble.text
      for j, other in bubbles[..i] {
        expect other.speaker.is_upstairs() != bubble.speaker.is_upstairs()
          or (centers[i] - centers[j]).abs() >= half + other.width() / 2
      }
    }

    evening.tick()
  }
}
