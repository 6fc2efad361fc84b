// Opens the crater in the page's address.
import router
import widgets/toasts
import ./link { Arrival, receive }
import ./play
import ./shelf

// The data goes after the "#", which no server is sent.
pub live is_link_waiting =
  not router.fragment().is_empty() and not shelf.is_loading and not play.is_resuming

pub fn open_link() {
  arrival = receive(router.fragment(), shelf.all)

  // Or a reload would open it again, even after the crater had been edited or deleted.
  router.replace("/")
  Arrival { id, made } = arrival else return toasts.show(refusal, kind: :error, duration: 0s)
  if id is some(known) { shelf.put(known, made) }
  play.visit(:made(id else shelf.add(made)))
}

const refusal =
  "This link doesn’t hold a crater that can be played and won. Ask for it to be sent again."
