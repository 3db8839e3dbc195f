// The list of parts, to select from and to put in order.
import page
import extra/sortable { Sortable }
import ../choices
import ../rules/drawing { Part, PartId, ShapeId }
import ../rules/inking
import ../studio

// As in a stack of paper, the part that was drawn last is on top.
pub view Parts() {
  live stack = studio.bear.parts.reversed()
  live selected = studio.selection?.id.part

  // Only the list is scrolled, since scrolling the page would move the sheet under a drag.
  task show_selected_row {
    restart on @selected

    await next_draw()
    row = page.rect(".part[aria-pressed=true]") else return
    frame = page.rect("#part-rows") else return
    list = page.rect("#part-rows ul") else return
    if row.y < frame.y or row.y + row.height > frame.y + frame.height {
      Window.scroll("part-rows", 0, (row.y - list.y - frame.height / 2.0).to_int_clamped())
    }
  }

  <section class="parts" aria-label="Parts">
    <h2>"Parts"</h2>
    if @stack.is_empty() {
      <p>"Each shape that you draw is listed here."</p>
    } else {
      <p>"In a tie, the higher one is on top."</p>
      <div id="part-rows" class="rows">
        <Sortable
          items={@stack}
          id={id_of}
          name={title_of}
          label="Drawing order"
          on.move={studio.reorder(value.id, max(@stack.size - 1 - value.to.index, 0))}
        >
          view row(part) { <Row part={part}/> }
        </Sortable>
      </div>
    }
  </section>
}

fn id_of(part: Part) -> PartId { part.id }

fn title_of(part: Part) -> Text { part.title() }

view Row(part: Part) {
  live is_selected = studio.selection?.id.part == part.id

  <button
    class="plain part"
    aria-label="Select {part.title()}"
    aria-pressed={@is_selected}
    on.click={choices.select(ShapeId { part: part.id })}
  >
    <Thumbnail part={part}/>
    <span class="names">
      <span class="name">{part.title()}</span>
      if part.carrier() is some(id) and studio.bear.part(id) is some(carrier) {
        <span class="carrier">"attached to {carrier.title()}"</span>
      }
    </span>
    if part.side is none { <small>"guessed"</small> }
    if part.is_mirrored { <span class="pair">"×2"</span> }
  </button>
}

view Thumbnail(part: Part) {
  bounds = part.front.bounds()
  size = max(bounds.width(), bounds.height()) * 6 / 5 + 1
  path = inking.outline_path(part.front, part.kind)

  <svg
    class="thumbnail"
    viewBox="{bounds.centre().x - size / 2} {bounds.centre().y - size / 2} {size} {size}"
    aria-hidden="true"
  >
    match part.kind {
      :filled => <path
        d={path}
        fill={part.colour.paint}
        stroke={part.colour.edge}
        stroke-width="1.3"
      />
      :line => {
        // Without a thin edge, a pale line would be lost against the list.
        <path d={path} fill="none" stroke={part.colour.edge} stroke-width="3.4"/>
        <path d={path} fill="none" stroke={part.colour.paint} stroke-width="2.2"/>
      }
    }
  </svg>
}
