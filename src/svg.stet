// Draws a card as an SVG image.
import markup
import ./card { Block, Card, Line }
import ./font { Style }

const paper = "#f6f3ec"
const ink = "#23201c"
const rule = "#7d766a"

data Theme { deep: Str, pale: Str }

const dish_theme = Theme { deep: "#4a443b", pale: "#fbeecb" }

// Shared panels take these in turn. Their letters tell them apart without the colors.
const shared_themes = [
  Theme { deep: "#0b6158", pale: "#d6efe9" },
  Theme { deep: "#5a3d96", pale: "#e8e0f6" },
  Theme { deep: "#17559c", pale: "#dbe9f9" },
  Theme { deep: "#8f2b5c", pale: "#f8dfea" },
  Theme { deep: "#4c6114", pale: "#e6efc9" },
]

fn theme_of(panel: Int?) -> Theme {
  if panel is some(at) { shared_themes[at % shared_themes.size] } else { dish_theme }
}

// All that `draw` returns begins with this, which is how a save recognizes an old card.
pub const card_start = "<svg"

pub fn draw(page: Card) -> Text {
  blocks = page.blocks.map(block => draw_block(block))
  image: Html = """
    <svg xmlns="http://www.w3.org/2000/svg" width="{page.width}" height="{page.height}" viewBox="0 0 {page.width} {page.height}" font-family="{font.family}">
    <title>{page.title}</title>
    <rect width="{page.width}" height="{page.height}" fill="{paper}"/>
    {blocks}</svg>

    """
  image.xml()
}

// `accent` is for step numbers and panel letters.
data Colors { fill: Str, edge: Str = rule, accent: Str, is_dark: Bool = false }

fn colors_of(block: Block) -> Colors {
  theme = theme_of(block.panel)
  match block.kind {
    :title => Colors { fill: ink, edge: ink, accent: "#fff", is_dark: true }
    :heading => Colors { fill: theme.deep, edge: theme.deep, accent: "#fff", is_dark: true }
    :notes | :cell(:ingredient) => Colors { fill: "#fff", accent: theme.deep }
    :cell(:step) => Colors { fill: theme.pale, accent: theme.deep }
    :cell(:drawn_from(panel)) => Colors { fill: theme_of(panel).pale, accent: theme_of(panel).deep }
  }
}

fn color_of(style: Style, colors: Colors) -> Str {
  if colors.is_dark { return "#fff" }
  match style {
    :title | :plain | :strong => ink
    :marker => colors.accent
    :aside => "#5f594f"
    :alert => "#b02a0c"
  }
}

fn draw_block(block: Block) -> Html {
  colors = colors_of(block)
  area = block.area
  lines = block.lines.map(line => draw_line(line, colors))
  """
    <g><rect x="{area.x}" y="{area.y}" width="{area.width}" height="{area.height}" fill="{colors.fill}" stroke="{colors.edge}" shape-rendering="crispEdges"/>{lines}</g>

    """
}

fn draw_line(line: Line, colors: Colors) -> Html {
  var runs = List<Html>()
  for words in line.words.chunks_by(word => word.style) {
    var text = ""
    for word in words {
      if word.joint is :space and not (runs.is_empty() and text.is_empty()) { text.add(" ") }
      text.add(word.text)
    }

    style = words[0].style
    weight = if style.is_bold { 700 } else { 400 }
    runs.push("""
      <tspan font-size="{style.size}" font-weight="{weight}" fill="{color_of(style, colors)}">{text}</tspan>
      """)
  }

  """
    <text x="{line.x}" y="{line.baseline}" text-anchor="{line.anchor.name}">{runs}</text>
    """
}
