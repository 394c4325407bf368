// The two ways to move a name to another writer's card, either of which pins it there. The sortable
// board's own report serves for the keys and for tapping. It won't do for a drag, since it gives
// the nearest list wherever the pointer is, and gives nothing if that's where the name began.
import browser
import extra/sortable
import ../reunion
import ../rules/people { Id }

pub data Row { id: Id, name: Text }

data Drop { writer: Id, classmate: Id }

// The board has a list for each of these writers. Each one's card needs a `data-writer` attribute.
pub helper name_mover(writers: [Id]) {
  live lists = writers.map(writer => rows_of(writer))

  pub live board =
    sortable.board(@lists, row => row.id, row => row.name, on.move: move_by_keys_or_tap(value))

  fn move_by_keys_or_tap(move: sortable.Move<Id>) {
    if not @board.is_pressed { move_to(writers[move.to.list], move.id) }
  }

  // The drop that the pointer which is being let go would make.
  var pending_drop: Drop? = none

  // A release is heard twice: before the board hears it, by capturing, and then after.
  pub fn listen_for_drops() {
    window.on_pointerup(release => @pending_drop = drop_under(release), capture: true)
    window.on_pointerup(_ => finish_drop())
  }

  // This has to come before the board lets go of the name, and the cards shift back.
  fn drop_under(release: browser.PointerEvent) -> Drop? {
    if not @board.is_pressed { return none }
    classmate = try @board.planned?.id
    Drop { writer: try writer_at(release.client_x, release.client_y), classmate }
  }

  // This has to come after. If the name is still held then, the release was another finger's.
  fn finish_drop() {
    drop = @pending_drop.take() else return
    if not @board.is_pressed { move_to(drop.writer, drop.classmate) }
  }
}

fn rows_of(writer: Id) -> List<Row> {
  reunion.ledger.names_of(writer).map(id => Row { id, name: reunion.ledger.name(id) })
}

// The writer whose card is on top at this point of the window.
fn writer_at(x: F64, y: F64) -> Id? {
  card = try document.element_from_point(x, y)?.closest("[data-writer]")
  Id.of(try card.get_attribute("data-writer")?.to_int())
}

// Names keep to the roster's order, so a move within one card means nothing.
fn move_to(writer: Id, classmate: Id) {
  if reunion.ledger.writers[classmate] != writer { reunion.make(:pin(writer, classmate)) }
}
