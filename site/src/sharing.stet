// Gives out a crater's link, and opens the one in the page's address.
import browser
import icons { Icon }
import router
import widgets/dialog
import ./current
import ./link { Arrival, pack, receive }
import ./shelf
import ./visits

// The data goes after the "#", which no server is sent.
pub live is_link_waiting =
  not router.fragment().is_empty() and not shelf.is_loading and not visits.is_resuming

var is_refused = false

pub fn open_link() {
  arrival = receive(router.fragment(), shelf.all)

  // Or a reload would open it again, even after the crater had been edited or deleted.
  router.replace("/")
  @is_refused = arrival is none
  Arrival { id, made } = arrival else return
  if id is some(known) { shelf.put(known, made) }
  visits.visit(:made(id else shelf.add(made)))
}

const refusal = "It doesn’t hold a crater that can be played and won. Ask for it to be sent again."

pub view BadLink() {
  if not @is_refused { return }
  <dialog.AlertDialog
    class="share stack"
    aria-label="This link can’t be opened"
    on.close={@is_refused = false}
  >
    <header class="row">
      <h2>"This link can’t be opened"</h2>
      <button class="end" on.click={@is_refused = false}>"Close"</button>
    </header>
    <p>{refusal}</p>
  </dialog.AlertDialog>
}

pub view ShareButton() {
  var link: Text? = none
  var is_copied: Bool? = none

  action share() {
    restart if running

    address = "{window.origin}/#{pack(current.made else return)}"
    @link = address
    @is_copied = none
    @is_copied = await Clipboard.write(address)
  }

  <button disabled={current.made?.win.is_empty() else true} on.click={share()}>
    <Icon name={icons.link}/>"Share"
  </button>
  if @link is some(link) {
    <dialog.Dialog class="share stack" aria-label="Share this crater" on.close={@link = none}>
      <header class="row">
        <h2>"Share this crater"</h2>
        <button class="end" on.click={@link = none}>"Close"</button>
      </header>
      <p>"The link holds the whole crater and its par, as they are now."</p>
      <textarea aria-label="Link" readonly value={link}></textarea>
      <p role="status">
        match @is_copied {
          some(true) => "It’s been copied."
          some(false) => "This browser wouldn’t copy it, so select it and copy it yourself."
          none => ""
        }
      </p>
    </dialog.Dialog>
  }
}
