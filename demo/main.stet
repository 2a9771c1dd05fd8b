// Prints a web page with a strip for each scene: the plan as it plays, and then stills from it.

import markup
import relayout { Plan, Pose }
import ./scenes { Scene }

const duration = 1200ms
const still_count = 7
const cell_width = 212
const strip_height = 244

const colors: List<Text> = [
  "#f4a259", "#5bb5e0", "#8cc084", "#e97f9b", "#b39ddb", "#f0d264", "#6fd0c0", "#c9a489",
]

// This is all that a program has to do on each frame: draw the poses in the order given.
fn draw(plan: Plan, time: Duration) -> List<Html> { plan.frame(time).map(draw_box) }

// A box whose key is one letter is a card, and the others hold the cards.
fn draw_box(pose: Pose) -> Html {
  rect = pose.rect
  is_card = pose.key.size == 1
  fill = if is_card { colors[Int(pose.key[0]) % colors.size] } else { "#eef0f4" }
  stroke = if pose.is_lifted { "#1c2230" } else { "#c9ced8" }
  label = if is_card { pose.key } else { "" }
  """
    <g opacity="{pose.opacity.to_fixed(2)}">
    <rect x="{rect.left}" y="{rect.top}" width="{rect.width()}" height="{rect.height()}" rx="4" fill="{fill}" stroke="{stroke}" stroke-width="2"></rect>
    <text x="{(rect.left + rect.right) / 2}" y="{(rect.top + rect.bottom) / 2 + 5}" text-anchor="middle">{label}</text>
    </g>
    """
}

// Shows 100 frames in turn, for 25 ms each, with a pause before and after the plan.
fn flip_book(plan: Plan) -> List<Html> {
  var pages = List<Html>()
  for n in 0..100 {
    pages.push("""
      <g class="page" style="animation-delay: {n * 25}ms">{draw(plan, n * 25ms - 600ms)}</g>
      """)
  }

  pages
}

fn strip(scene: Scene, top: Int) -> Html {
  plan = relayout.plan(scene.before, scene.after, duration)
  var cells: List<Html> = ["<g transform=\"translate(12 {top + 36})\">{flip_book(plan)}</g>"]
  for n in 0..still_count {
    still = draw(plan, duration * n / (still_count - 1))
    cells.push("<g transform=\"translate({36 + (n + 1) * cell_width} {top + 36})\">{still}</g>")
  }

  "<text x=\"12\" y=\"{top + 26}\">{scene.title}</text>{cells}"
}

fn main() {
  var strips = List<Html>()
  for i, scene in scenes.all() { strips.push(strip(scene, i * strip_height)) }
  (width, height) = (36 + (still_count + 1) * cell_width, strips.size * strip_height + 8)
  page: Html = """
    <!doctype html><meta charset="utf-8"><title>Moving between two layouts</title>
    <style>
    .page \{ opacity: 0; animation: flip 2500ms step-end infinite }
    @keyframes flip \{ 0% \{ opacity: 1 } 1%, 100% \{ opacity: 0 } }
    </style>
    <svg viewBox="0 0 {width} {height}" font-family="sans-serif" font-size="15">
    <rect width="{width}" height="{height}" fill="white"></rect>
    {strips}
    </svg>
    """

  Console.print(page.text())
}
