import icons { Icon }

// A box that says so while it has more below, since many browsers hide their scroll bars.
pub view Scroller(children: view()) {
  <div class="scroller">
    children()
    <div class="more" aria-hidden="true">"Scroll for more"<Icon name={icons.chevron_down}/></div>
  </div>
}
