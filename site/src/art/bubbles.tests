import ../rules/clock { Tick }
import ../rules/clues { Clue }
import ../rules/evening { EveningNumber }

test "in a close-up, what's said in view of the King is in sight, and no bubble covers another" (
  number: EveningNumber,
  first_ploy_at: Tick,
) {
  var evening = Evening(number)
  while not evening.is_over() {
    // One ploy after another makes the largest crowds.
    if evening.now >= first_ploy_at {
      for ploy in Clue.all { evening.try_ploy(ploy) }
    }

    bubbles = bubbles_in(evening, true)
    centers = centers_of(bubbles)
    for i, bubble in bubbles {
      half = bubble.width() / 2
      expect not (380 < bubble.speaker.x < 1020) or 356 + half <= centers[i] <= 1044 - half
      expect bubble.speaker.y - 150 - (18 * bubble.lines.size + 12) > 0
      expect bubble.lines.join(" ") == bubble.text
      for j, other in bubbles[..i] {
        expect other.speaker.is_upstairs() != bubble.speaker.is_upstairs()
          or (centers[i] - centers[j]).abs() >= half + other.width() / 2
      }
    }

    evening.tick()
  }
}

fn expect_whole_in_frame(ending: Evening) {
  bubbles = bubbles_in(ending, false)
  top = top_of_last_picture(ending)
  for i, center in centers_of(bubbles) {
    (half, height) = (bubbles[i].width() / 2, 18 * bubbles[i].lines.size + 12)
    expect 356 < center - half and center + half < 1044
    expect 0 <= top < bubbles[i].speaker.y - 150 - height
  }

  speakers = ending.staff.filter(
    servant => servant.sees_king() and speech.speech_of(servant, ending) is not none
  )
  expect bubbles.map(bubble => bubble.name) == speakers.map(servant => copy servant.who.name)
}

test "in the last picture, everyone in view has their say, and every bubble is inside the frame" (
  number: EveningNumber,
  first_ploy_at: Tick,
) {
  var evening = Evening(number)
  while not evening.is_over() {
    var revealed = copy evening
    revealed.throw_off_cloak()
    expect_whole_in_frame(revealed)
    if evening.now >= first_ploy_at {
      for ploy in Clue.all { evening.try_ploy(ploy) }
    }

    evening.tick()
  }

  expect_whole_in_frame(evening)
}
