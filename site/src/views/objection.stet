// A red remark, reign or place, which says what's wrong when it's chosen.
import widgets/floating { Placement }
import widgets/menus
import ./prose { Prose }
import ../words/cast { Cast }

// The words open beside the mark, since on a phone the herald is far down the page.
pub view Objection(
  title: Str,
  reason: Str? = none,
  cast: Cast,
  placement: Placement = Placement {},
  children: view(),
) {
  <menus.Popover
    class="plain objected"
    popup_class="objection"
    popup_label={title}
    placement={placement}
  >
    view label() { children() }
    // A press on the words mustn't lift the row that the mark is in.
    <div on.pointerdown={event.stop_propagation()}>
      <h3>{title}</h3>
      if reason is some(text) { <p><Prose text={text} cast={cast}/></p> }
    </div>
  </menus.Popover>
}
