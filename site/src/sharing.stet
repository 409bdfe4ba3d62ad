// The family's number, and a button that copies its link.
import browser
import icons { Icon }
import ./address
import ./garden { Seed }
import ./link
import ./play

// The clipboard is behind a port so that a test can stand in for a browser that won't copy.
pub port Copier {
  write(text: Str) within forever -> copied | refused
}

pub data BrowserCopier {}

pub BrowserCopier is Copier {
  fn write(self, text: Str) -> Copier.write {
    if await Clipboard.write(text) { :copied } else { :refused }
  }
}

type Copying = untried | copied | refused

// The key takes a message away with its family.
pub view Sharing() { <FamilyLink key={play.game.seed} seed={play.game.seed}/> }

view FamilyLink(seed: Seed) {
  var copying = Copying.untried
  var origin = window.origin
  live family_link = link.to_family(seed, "{@origin}{address.without_link}")

  action copy_link() {
    skip if running

    @copying = if await Copier.write(@family_link) is :copied { :copied } else { :refused }
    Window.scroll_into_view("sharing")
  }

  <div id="sharing" class="sharing">
    <b>"Family {seed}"</b>
    <button class="small" on.click={copy_link()}><Icon name={icons.link}/>"Copy link"</button>
    <div role="status" class={@copying.name}>
      match @copying {
        :untried => {}
        :copied => "Link copied."
        :refused => {
          <span>"This browser wouldn't copy the link, so here it is:"</span>
          <code>{@family_link}</code>
        }
      }
    </div>
  </div>
}
