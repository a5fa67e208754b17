// Speech bubbles.
import ../rules/evening { Evening }
import ../words/chatter
import ../words/speech { Speech, Tone }
import ./layout { Point }
import ./lettering { Span }

const line_height = 18

// `name` is the speaker's, and `center` is where the bubble is after making room for the others.
data Bubble { key name: Text, tone: Tone, lines: List<Text>, speaker: Point, center: Int }

fn Bubble.new(name: Str, speech: Speech, speaker: Point) -> Bubble {
  lines = lettering.wrap_evenly(speech.text, 24)
  Bubble { name, tone: speech.tone, lines, speaker, center: speaker.x }
}

fn Bubble.width(self) -> Int {
  (@lines.map(line => line.char_count()).max() else 0) * 15 / 2 + 24
}

fn bubbles_in(evening: Evening) -> List<Bubble> {
  var bubbles = evening.staff.filter_map(
    servant => Bubble(
      servant.who.name,
      try speech.speech_of(servant, evening),
      layout.point_of(servant.place),
    )
  )
  if not evening.is_over() and evening.clue_on_show() is some(clue) {
    bubbles.push(
      Bubble("king", Speech { tone: :hushed, text: chatter.giveaway(clue) }, layout.king)
    )
  }

  bubbles.sort_by(bubble => bubble.speaker.x)
  upstairs = bubbles.filter(bubble => bubble.speaker.is_upstairs())
  downstairs = bubbles.filter(bubble => not bubble.speaker.is_upstairs())
  spread_out(upstairs) + spread_out(downstairs)
}

fn spread_out(take row: List<Bubble>) -> List<Bubble> {
  spans = row.map(bubble => Span { center: bubble.center, width: bubble.width() })
  for i, center in lettering.spread(spans, 0, layout.width) { row[i].center = center }
  row
}

pub view Bubbles(evening: Evening) {
  <g>
    for bubble in bubbles_in(evening) { <Balloon bubble={bubble}/> }
  </g>
}

view Balloon(bubble: Bubble) {
  width = bubble.width()
  height = bubble.lines.size * line_height + 12
  tip = bubble.speaker.x - bubble.center
  root = tip.clamp(18 - width / 2, width / 2 - 18)

  <g
    class="bubble moving {bubble.tone.name}"
    style.translate="{bubble.center}px {bubble.speaker.y - 150}px"
  >
    <g class="pop">
      <rect x={-width / 2} y={-height} width={width} height={height} rx="12"/>
      <path d="M{root - 8}-1.5L{tip} 17L{root + 8}-1.5"/>
      for i, line in bubble.lines key i { <text y={20 - height + i * line_height}>{line}</text> }
    </g>
  </g>
}
