// Draws every width at its real size, one below another, as one SVG picture.
import markup
import ./arrange { Outcome }
import ./geometry { Line, Rect }
import ./layout { Label }
import ./printable
import ./scene { Scene, Site }
import ./summary

const margin = 16
const caption_height = 24
const caption_width = 520

const style: Html = """
  <style>
    text \{ font-family: Helvetica, Arial, sans-serif; fill: #1b1b1b }
    .caption \{ font-size: 14px; font-weight: bold }
    .frame \{ fill: #f4f1ea; stroke: #b5b0a3 }
    .area \{ fill: #7aa6c7; fill-opacity: 0.35 }
    .box \{ fill: #ffffff; fill-opacity: 0.75 }
    .pointer \{ stroke: #333333 }
    .marker \{ fill: #333333 }
    .essential \{ fill: #c4271b }
    .omitted \{ fill: #aaa59a }
    .unplaced \{ fill: none; stroke: #c4271b; stroke-width: 2 }
  </style>
  """

pub fn draw(outcomes: [Outcome]) -> Text {
  var panels = List<Html>(), width = caption_width, height = margin
  for outcome in outcomes {
    frame = outcome.scene().frame
    panels.push(panel(outcome, height))
    width = max(width, frame.width())
    height += caption_height + frame.height() + margin
  }

  width += 2 * margin
  picture: Html = """
    <svg xmlns="http://www.w3.org/2000/svg" width="{width}" height="{height}" viewBox="0 0 {width} {height}">
    {style}
    <rect width="{width}" height="{height}" fill="#ffffff"/>
    {panels}</svg>

    """
  picture.xml()
}

// Inside a panel, coordinates are the same as in layout.json.
fn panel(outcome: Outcome, top: Int) -> Html {
  scene = outcome.scene()
  var parts: List<Html> = [rectangle("frame", scene.frame, "Frame")]
  for area in scene.areas { parts.push(rectangle("area", area.rect, area.name)) }

  match outcome {
    :placed(layout, _) => for index, site in scene.sites {
      label = layout.labels[index]
      parts.push(marker(site, is_named: label is not none))
      if label is some(shown) { parts.push(name(site, shown)) }
    }
    :failed(_, unplaced) => {
      for site in scene.sites { parts.push(marker(site, is_named: false)) }
      for omission in unplaced { parts.push(ring(scene.sites[omission.site])) }
    }
  }

  """
    <g transform="translate({margin} {top + caption_height})">
    <text class="caption" y="-8">{summary.headline(outcome)}</text>
    {parts}</g>

    """
}

fn rectangle(class: Str, rect: Rect, title: Str) -> Html {
  """
    <rect class="{class}" x="{rect.left}" y="{rect.top}" width="{rect.width()}" height="{rect.height()}"><title>{printable.for_picture(title)}</title></rect>

    """
}

// This has its own colors, so that the style sheet of a map without pins doesn't mention them.
fn pin_outline(rect: Rect) -> Html {
  """
    <rect class="pinned" x="{rect.left}" y="{rect.top}" width="{rect.width()}" height="{rect.height()}" fill="none" stroke="#1f5fbf"/>

    """
}

fn circle(class: Str, site: Site, radius: Int) -> Html {
  center = site.center()
  """
    <circle class="{class}" cx="{center.x}" cy="{center.y}" r="{radius}"><title>{printable.for_picture(site.name())}</title></circle>

    """
}

fn marker(site: Site, is_named: Bool) -> Html {
  class = if site.is_essential { "essential" } else if is_named { "marker" } else { "omitted" }
  circle(class, site, site.radius())
}

fn ring(site: Site) -> Html { circle("unplaced", site, site.radius() + 5) }

fn pointer(line: Line) -> Html {
  """
    <line class="pointer" x1="{line.from.x}" y1="{line.from.y}" x2="{line.to.x}" y2="{line.to.y}"/>

    """
}

// The editor's font isn't known, so the text is sized to fill the box that was measured for it.
fn name(site: Site, label: Label) -> Html {
  rect = label.rect
  lines = site.forms[label.form].text.lines().map(printable.for_picture)
  longest = lines.map(line => line.char_count()).max() else panic("a name is never blank")
  line_height = F64(rect.height()) / F64(lines.size)
  size = (line_height * 0.85).to_fixed(1)
  var parts: List<Html> = [rectangle("box", rect, site.name())]
  if site.is_pinned() { parts.push(pin_outline(rect)) }
  if label.pointer is some(line) { parts.push(pointer(line)) }
  for index, line in lines {
    baseline = (F64(rect.top) + line_height * (F64(index) + 0.8)).to_fixed(1)
    length = (rect.width() * line.char_count()).ceil_div(longest)
    parts.push("""
      <text x="{rect.left}" y="{baseline}" font-size="{size}" textLength="{length}" lengthAdjust="spacingAndGlyphs">{line}</text>

      """)
  }

  "{parts}"
}
