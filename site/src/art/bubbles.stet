// Speech bubbles.
import ../rules/evening { Evening }
import ../words/chatter
import ../words/speech { Speech, Tone }
import ./layout { Point }
import ./lettering
import ./staging { Item }

const line_height = 18

data Bubble { name: Text, tone: Tone, lines: List<Text>, speaker: Point }

fn Bubble.width(self) -> Int {
  (@lines.map(line => line.char_count()).max() else 0) * 15 / 2 + 24
}

fn bubbles_in(evening: Evening) -> List<Bubble> {
  line_limit = if evening.is_revealed { 10 } else { 24 }
  var bubbles = List<Bubble>()
  for i, speaker in staging.marks(evening) {
    Speech { tone, text } = speech.speech_of(evening.staff[i], evening) else continue
    lines = lettering.wrap_evenly(text, line_limit)
    bubbles.push(Bubble { name: evening.staff[i].who.name, tone, lines, speaker })
  }

  if not evening.is_over() and evening.clue_on_show() is some(clue) {
    lines = lettering.wrap_evenly(chatter.giveaway(clue), line_limit)
    bubbles.push(Bubble { name: "king", tone: :hushed, lines, speaker: layout.king })
  }

  bubbles
}

pub view Bubbles(evening: Evening) {
  bubbles = bubbles_in(evening)
  items = bubbles.map(bubble => Item { at: bubble.speaker, width: bubble.width() })
  centers = staging.arrange(items, evening.is_revealed)

  <g>
    for i, bubble in bubbles key bubble.name { <Balloon bubble={bubble} center={centers[i]}/> }
  </g>
}

view Balloon(bubble: Bubble, center: Int) {
  width = bubble.width()
  height = bubble.lines.size * line_height + 12
  tip = bubble.speaker.x - center
  root = tip.clamp(18 - width / 2, width / 2 - 18)

  <g
    class="bubble moving {bubble.tone.name}"
    style.translate="{center}px {bubble.speaker.y - 150}px"
  >
    <g class="pop">
      <rect x={-width / 2} y={-height} width={width} height={height} rx="12"/>
      <path d="M{root - 8}-1.5L{tip} 17L{root + 8}-1.5"/>
      for i, line in bubble.lines key i { <text y={20 - height + i * line_height}>{line}</text> }
    </g>
  </g>
}
