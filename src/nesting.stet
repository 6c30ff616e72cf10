// Which parts go into which, counting both the sheets and what confirmed builds have saved.
import graph
import ./basics { Refusal, refusal }
import ./book { Book, part_id }
import ./catalog { Catalog, PartId }

// Every part, each after all of its components. Builds that could wait for each other in a circle
// are refused.
pub fn bottom_up(catalog: Catalog, book: Book) -> List<PartId> {
  var contents = catalog.parts.map(part => part.components.map(each => Int(each.part)))
  for order in book.confirmed {
    for each in order.components {
      contents[part_id(catalog, order.part)].push(part_id(catalog, each.part))
    }
  }

  sorted = graph.Graph.of_lists(contents).reverse_toposort() catch cycle {
    fail circle_refusal(cycle.nodes, catalog, book)
  }

  sorted.map(id => PartId(id))
}

// Names an order for a step that the sheets lack, since canceling any other wouldn't help.
fn circle_refusal(circle: [u32], catalog: Catalog, book: Book) -> Refusal {
  for at, id in circle {
    assembly = catalog.parts[id]
    next = circle[(at + 1) % circle.size]
    if assembly.components.any(each => each.part == next) { continue }

    component = catalog.parts[next]
    order = book.confirmed.first_where(order => {
      order.part == assembly.key and order.components.any(each => each.part == component.key)
    }) else panic("a step that isn't in the sheets was saved with an order")

    names = (circle[at..] + circle[..=at]).map(each => catalog.parts[each].name)
    return refusal(
      "order {order.number} is built with {component.name}, "
        + "so {assembly.name} would contain itself: {names.join(" > ")}"
    )
  }

  panic("the sheets alone have no circle")
}
