// Links to a player's own sheets. The sheet is in the fragment, which no server is sent.
import browser
import router
import widgets/toasts
import ./game
import ./rules/issued { Issued }
import ./rules/link { code_of, sheet_in }

const link_prefix = "sheet="

pub fn link_to(sheet: Issued) -> Text {
  "{window.origin}{own_address()}#{link_prefix}{code_of(sheet)}"
}

fn own_address() -> Text { router.url.cut('#').0 }

task open_link {
  restart on router.fragment()

  fragment = router.fragment()
  code = fragment.strip_prefix(link_prefix) else return

  // Otherwise a reload would bring back a sheet that has since been removed.
  router.replace(Href.on_this_site(own_address()) else "/")
  sheet = sheet_in(code) else return refuse_link()
  refuse_link.stop()
  game.add_and_choose(sheet)
}

// The notice stays until it's dismissed, or another link is opened.
action refuse_link() {
  restart if running

  _ = await toasts.show_with_button(
    "This drawing failed its check.",
    "Noted",
    kind: :error,
    duration: 0s,
  )
}
