// A screen of words that wraps and scrolls, which is how the rules and the card are shown.
import extra/term_ui as ui
import extra/tui { Style }
import ../scene
import ./lettering { Line, text_color }

// A page wraps at this width, even on a wide terminal.
const page_width = 72

// `name` is what the keys scroll it by.
pub fn show(name: Str, paragraphs: [Line]) {
  ui.with_size((columns, rows) => {
    // This leaves room for a scrollbar.
    width = (columns - 2).clamp(1, page_width)
    lines = paragraphs.flat_map(line => tui.wrap(line, width))
    padding = (max(columns - 2 - width, 0) / 2, max(rows - lines.size, 0) / 2)
    ui.column(
      width: :fill,
      height: :fill,
      padding: padding,
      style: Style { color: text_color, background: scene.dark_color },
      () => {
        ui.scroll(name, takes_focus: false, () => {
          for line in lines { ui.styled_text(line) }
        })
      },
    )
  })
}
