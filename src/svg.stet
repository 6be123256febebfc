// The shapes that the chart is drawn with. Their looks are in style.html, by class.
import markup

const style: Html = embed "style.html"

pub data Spot { x: F64, y: F64 }
pub type Anchor = start | middle | end

// Words to draw. If a name in them was shortened, `tip` is what pointing at them shows.
pub data Caption { words: Text, tip: Text? = none }

pub fn document(width: F64, height: F64, title: Str, body: [Html]) -> Text {
  (w, h) = (pixels(width), pixels(height))
  whole: Html = """
    <svg xmlns="http://www.w3.org/2000/svg" width="{w}" height="{h}" viewBox="0 0 {w} {h}">
    <title>{title}</title>
    {style}<rect class="paper" width="{w}" height="{h}"/>
    {body}</svg>

    """
  whole.xml()
}

pub fn line(class: Str, from: Spot, to: Spot) -> Html { path(class, [from, to]) }

pub fn path(class: Str, corners: [Spot]) -> Html {
  points = corners.map(spot => "{pixels(spot.x)},{pixels(spot.y)}").join(" ")
  "<polyline class=\"{class}\" points=\"{points}\"/>\n"
}

pub fn circle(class: Str, center: Spot, radius: F64) -> Html {
  "<circle class=\"{class}\" cx=\"{pixels(center.x)}\" cy=\"{pixels(center.y)}\" r=\"{radius}\"/>\n"
}

pub fn rectangle(class: Str, corner: Spot, width: F64, height: F64) -> Html {
  (x, y, w, h) = (pixels(corner.x), pixels(corner.y), pixels(width), pixels(height))
  "<rect class=\"{class}\" x=\"{x}\" y=\"{y}\" width=\"{w}\" height=\"{h}\"/>\n"
}

// `at` is level with the middle of the letters.
pub fn text(class: Str, at: Spot, words: Str, anchor: Anchor = :start) -> Html {
  (x, y) = (pixels(at.x), pixels(at.y))
  "<text class=\"{class}\" x=\"{x}\" y=\"{y}\" dy=\".35em\" text-anchor=\"{anchor.name}\">{words}</text>\n"
}

pub fn caption(class: Str, at: Spot, caption: Caption, anchor: Anchor = :start) -> Html {
  shape = text(class, at, caption.words, anchor)
  if caption.tip is some(tip) { with_tip("shortened", tip, [shape]) } else { shape }
}

pub fn group(class: Str, shapes: [Html]) -> Html { "<g class=\"{class}\">{shapes}</g>\n" }

// A browser shows the tip when the pointer rests on any of the shapes.
pub fn with_tip(class: Str, tip: Str, shapes: [Html]) -> Html {
  "<g class=\"{class}\"><title>{tip}</title>\n{shapes}</g>\n"
}

pub fn Spot.moved(self, right: F64, down: F64) -> Spot { Spot { x: @x + right, y: @y + down } }

fn pixels(length: F64) -> F64 { length.round_to(1) }
