// Speech bubbles.
import ../rules/evening { Evening }
import ../words/chatter
import ../words/speech { Speech, Tone }
import ./layout { Point }
import ./lettering
import ./staging { Item, Zone }

const line_height = 18
const longest_line = 24
const most_padding = 24
const least_padding = 8

// A bubble's lower edge is this far above its speaker's feet.
const lift = 150

data Bubble {
  name: Text,
  tone: Tone,
  text: Text,
  speaker: Point,
  zone: Zone,
  lines: List<Text>,
  padding: Int = most_padding,
}

fn Bubble.width(self) -> Int {
  (@lines.map(line => line.char_count()).max() else 0) * 15 / 2 + @padding
}

fn Bubble.height(self) -> Int { @lines.size * line_height + 12 }

fn zone_of(speaker: Point, evening: Evening, is_close_up: Bool) -> Zone {
  if evening.is_revealed { return staging.side_of(speaker) }
  if is_close_up or evening.is_over() {
    staging.room_of(speaker)
  } else {
    staging.floor_of(speaker)
  }
}

fn bubbles_in(evening: Evening, is_close_up: Bool) -> List<Bubble> {
  var remarks = List<(Text, Speech, Point)>()
  for i, speaker in staging.marks(evening) {
    // The last picture's frame would cut the bubble of anyone outside it.
    if evening.is_over() and not evening.staff[i].sees_king() { continue }
    said = speech.speech_of(evening.staff[i], evening) else continue
    remarks.push((evening.staff[i].who.name, said, speaker))
  }

  if not evening.is_over() and evening.clue_on_show() is some(clue) {
    remarks.push(("king", Speech { tone: :hushed, text: chatter.giveaway(clue) }, layout.king))
  }

  line_limit = if evening.is_revealed { 10 } else { longest_line }
  bubbles = remarks.map(((name, said, speaker)) => Bubble {
    name,
    tone: said.tone,
    text: said.text,
    speaker,
    zone: zone_of(speaker, evening, is_close_up),
    lines: lettering.wrap_evenly(said.text, line_limit),
  })

  squeezed(bubbles, line_limit)
}

// Where a zone is too crowded, its bubbles grow narrower and taller. The lettering keeps its size.
fn squeezed(take bubbles: List<Bubble>, line_limit: Int) -> List<Bubble> {
  for squeeze in 1..longest_line {
    crowded = bubbles.map(bubble => bubble.zone).filter(zone => is_crowded(zone, bubbles))
    if crowded.is_empty() { break }
    for edit bubble in bubbles {
      if not crowded.has(bubble.zone) { continue }
      bubble.lines = lettering.wrap_evenly(bubble.text, max(1, line_limit - squeeze))
      bubble.padding = max(least_padding, most_padding - squeeze)
    }
  }

  bubbles
}

fn is_crowded(zone: Zone, bubbles: [Bubble]) -> Bool {
  widths = bubbles.filter(bubble => bubble.zone == zone).map(bubble => bubble.width())
  lettering.room_needed(widths) > zone.right - zone.left
}

fn centers_of(bubbles: [Bubble]) -> List<Int> {
  staging.arrange(bubbles.map(bubble => Item {
    at: bubble.speaker,
    width: bubble.width(),
    zone: bubble.zone,
  }))
}

// The last picture begins just above the ceiling, or higher if a bubble needs the room.
pub fn top_of_last_picture(evening: Evening) -> Int {
  tops = bubbles_in(evening, false).map(bubble => bubble.speaker.y - lift - bubble.height())
  min(layout.ceiling - 10, (tops.min() else layout.ceiling) - 4)
}

pub view Bubbles(evening: Evening, is_close_up: Bool) {
  bubbles = bubbles_in(evening, is_close_up)
  centers = centers_of(bubbles)

  <g>
    for i, bubble in bubbles key bubble.name { <Balloon bubble={bubble} center={centers[i]}/> }
  </g>
}

view Balloon(bubble: Bubble, center: Int) {
  width = bubble.width()
  height = bubble.height()
  tip = bubble.speaker.x - center
  root = tip.clamp(18 - width / 2, width / 2 - 18)

  <g
    class="bubble moving {bubble.tone.name}"
    style.translate="{center}px {bubble.speaker.y - lift}px"
  >
    <g class="pop">
      <rect x={-width / 2} y={-height} width={width} height={height} rx="12"/>
      <path d="M{root - 8}-1.5L{tip} 17L{root + 8}-1.5"/>
      for i, line in bubble.lines key i { <text y={20 - height + i * line_height}>{line}</text> }
    </g>
  </g>
}
