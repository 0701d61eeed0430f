// Small views that several screens draw.
import icons { Icon }
import widgets/menus

pub view MoreMenu(about: Str, children: view()) {
  <menus.Menu class="ghost icon small" aria-label="More for {about}">
    view label() { <Icon name={icons.ellipsis}/> }
    children()
  </menus.Menu>
}

pub view PhoneLink(number: Str) {
  if not number.is_blank() {
    <a class="phone" href="tel:{number.replace(" ", "")}">{number}</a>
  }
}

pub view AdultsOnly(is_marked: Bool) {
  if is_marked { <span class="badge danger adults-only">"Adults only"</span> }
}
