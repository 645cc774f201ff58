// Ways to bring a message in and send it on. A link holds its message after the #, which a browser
// never sends to a server.
import browser
import icons { Icon }
import router
import widgets/menus
import widgets/toasts
import ../editing
import ../examples
import ../rules/findings { Finding }
import ../sources { from_fragment, both_prefix, to_fragment }

task open_link {
  restart on router.fragment()

  fragment = router.fragment()
  linked = from_fragment(fragment) else {
    if fragment.starts_with(both_prefix) {
      toasts.show("This link can't be read. It may have been cut short.", kind: :error)
    }

    return
  }

  editing.receive(linked)

  // Otherwise a reload would put the link's message back over the edits made since. The rest of
  // the address has to stay, since the site may be in any folder.
  router.replace(Href.on_this_site(router.url.cut('#').0) else "#")
}

action put_on_clipboard(text: Text, confirmation: Text) {
  restart if running

  if await Clipboard.write(text) {
    toasts.show(confirmation, kind: :success)
  } else {
    toasts.show("This browser wouldn't copy it.", kind: :error)
  }
}

fn copy_link() {
  address = window.location.href
  put_on_clipboard("{address.cut('#').0}#{to_fragment(editing.sources)}", "Link copied")
}

fn as_bullet(finding: Finding) -> Text {
  places = finding.spots.map(spot => spot.label).join("; ")
  see = if places.is_empty() { "" } else { " See: {places}" }
  "- {finding.title}. {finding.detail}{see}"
}

pub fn copy_findings(findings: [Finding]) {
  put_on_clipboard(findings.map(as_bullet).join("\n"), "Findings copied")
}

pub view Toolbar() {
  <div class="row">
    <menus.Menu>
      view label() {
        "Examples"
        <Icon name={icons.chevron_down}/>
      }
      for example in examples.all key example.title {
        <menus.MenuItem aria-label={example.title} on.click={editing.swap_in(example.sources)}>
          <span class="example">{example.title}<small class="muted">{example.lesson}</small></span>
        </menus.MenuItem>
      }
    </menus.Menu>
    <button
      disabled={editing.sources.arabic.is_blank() and editing.sources.english.is_blank()}
      on.click={copy_link()}
    >
      <Icon name={icons.link}/>
      "Copy link"
    </button>
  </div>
}
