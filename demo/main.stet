// Prints an SVG chart of some walks' height profiles, with their landmarks labeled. The two parts
// that limit each gap are drawn in orange.
import markup
import strips { Clearance, Layout, Mark, Part, Row, Shape, Side, Spacing }

const step = 60  // The width of each leg of a walk.
const label_height = 14
const letter_width = 7

data Label { text: Text, leg: Int, side: Side = :above, priority: Int = 0 }
data Walk { heights: List<Int>, labels: List<Label> }

fn walks() -> List<Walk> {
  [
    Walk {
      heights: [0, 20, 75, 110, 70, 35, 45, 85, 50, 15, 0],
      labels: [
        Label { text: "cairn", leg: 3 },
        Label { text: "Raven Pike", leg: 3, priority: 1 },
        Label { text: "tarn", leg: 5, side: :below },
      ],
    },
    Walk {
      heights: [0, 10, 50, 95, 60, 10, 25, 70, 60, 25, 5],
      labels: [Label { text: "High Stile", leg: 3 }, Label { text: "Gray Crag", leg: 7 }],
    },
    Walk {
      heights: [10, 0, 25, 55, 45, 20, 5, 40, 75, 40, 0],
      labels: [Label { text: "The Knott", leg: 8 }, Label { text: "ford", leg: 6, side: :below }],
    },
    Walk {
      heights: [0, 15, 45, 60, 30, 20, 0, 15, 60, 45, 20],
      labels: [Label { text: "Low Fell", leg: 3 }, Label { text: "inn", leg: 1, side: :below }],
    },
  ]
}

fn row_of(walk: Walk) -> Row {
  // y grows downward, so a height above the baseline is negative.
  shapes = List.filled_by(walk.heights.size - 1, leg => {
    Shape.slope(
      leg * step,
      -walk.heights[leg],
      (leg + 1) * step,
      -walk.heights[leg + 1],
      thickness: 5,
    )
  })

  Row { shapes, marks: walk.labels.map(mark_of), min_distance: 20 }
}

fn mark_of(label: Label) -> Mark {
  half_width = label.text.size * letter_width / 2 + 3
  Mark {
    left: label.leg * step - half_width,
    right: label.leg * step + half_width,
    height: label_height,
    side: label.side,
    priority: label.priority,
  }
}

fn is_in_contact(layout: Layout, row: Int, piece: Part) -> Bool {
  for gap, limit in layout.limits {
    :contact(contact) = limit else continue
    if (row, piece) == (contact.upper_row, contact.upper) { return true }
    if (row, piece) == (gap + 1, contact.lower) { return true }
  }

  false
}

fn polygon(shape: Shape, fill: Str) -> Html {
  top = "{shape.left},{shape.top_left} {shape.right},{shape.top_right}"
  bottom_right = "{shape.right},{shape.top_right + shape.thickness}"
  bottom_left = "{shape.left},{shape.top_left + shape.thickness}"
  "<polygon points='{top} {bottom_right} {bottom_left}' fill='{fill}'/>"
}

fn draw_row(layout: Layout, index: Int, row: Row, labels: [Label]) -> Html {
  var items = List<Html>()
  for at, shape in row.shapes {
    items.push(
      polygon(shape, if is_in_contact(layout, index, :shape(at)) { "#d9731a" } else { "#2f6f62" })
    )
  }

  for at, box in layout.marks[index] {
    items.push(
      polygon(box, if is_in_contact(layout, index, :mark(at)) { "#f8cfa6" } else { "#dfeae7" })
    )
    items.push(
      "<text x='{(box.left + box.right) / 2}' y='{box.bottom() - 3}'>{labels[at].text}</text>"
    )
  }

  // One shift moves a row's shapes and its marks onto the page.
  "<g transform='translate(0 {layout.baselines[index] - row.baseline})'>{items}</g>\n"
}

fn chart(all: [Walk]) -> Html {
  rows = all.map(row_of)
  layout = strips.stack(rows, Spacing { between_rows: Clearance(6), around_marks: Clearance(2) })
  groups = List.filled_by(rows.size, i => draw_row(layout, i, rows[i], all[i].labels))
  """
    <svg xmlns="http://www.w3.org/2000/svg" viewBox="-10 -10 620 {layout.height + 20}"
      font-family="monospace" font-size="11" text-anchor="middle">
    {groups}</svg>
    """
}

fn main() { Console.print(chart(walks()).text()) }
